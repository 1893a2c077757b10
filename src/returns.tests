import ./lines
import ./samples { draft }

fn walk(edit trail: Trail, texts: [Text]) -> List<Bool> {
  var latest = lines.of(""), verdicts = List<Bool>()
  for text in texts {
    current = lines.of(text)
    verdicts.push(trail.step(lines.digest_of(text), lines.compare(latest, current)))
    latest = current
  }

  verdicts
}

fn returns(texts: [Text]) -> List<Bool> {
  var trail = Trail.new()
  walk(edit trail, texts)
}

test "the very same contents are a return, however little was undone" {
  expect returns(["hem 2", "hem 3", "hem 4", "hem 2"]) == [false, false, false, true]
  expect returns(["a\nb", "b\na", "a\nb"]) == [false, false, true]
}

test "an undo with a little new work on top is a return" {
  base = draft(0, 100)
  expect returns([base, draft(0, 104), draft(0, 108), base + draft(200, 202)])
    == [false, false, false, true]
}

test "the new work may be as large as what was undone, and no larger" {
  base = draft(0, 100)
  expect returns([base, draft(0, 103), base + draft(200, 203)])[2]
  expect not returns([base, draft(0, 103), base + draft(200, 204)])[2]
}

test "steady work, a finished line and a deletion of old lines aren't returns" {
  expect not returns([draft(0, 10), draft(0, 20), draft(0, 30)]).has(true)
  expect not returns(["a", "a\nhem", "a\nhem 2cm"]).has(true)
  expect not returns([draft(0, 50), draft(0, 60), draft(30, 60)]).has(true)
}

type Word = dart | hem | notch | seam

test "the gaps are those that comparing every pair of saves gives" (saves: List<List<Word>>) {
  texts = saves.map(words => words.map(word => word.name).join("\n"))
  latest = texts.last() else return
  var trail = Trail.new()
  _ = walk(edit trail, texts)
  expect trail.gaps
    == texts.map(text => lines.compare(lines.of(text), lines.of(latest)).change().total())
}
