import ./samples { at_minute, draft, history_of, save_at }

fn endings(saves: [(Int, Text)]) -> List<Ending?> {
  history_of(saves).states.map(state => state.facts.ending)
}

test "each state knows what changed in it, and what the next one lost" {
  states = history_of([(0, draft(0, 10)), (5, draft(3, 12))]).states
  expect states.map(state => state.facts) == [
    Facts {
      line_count: 10,
      since: at_minute(0),
      change: Change { added: 10 },
      ending: Ending { lost: 3, pause: 5m, is_abandoned: false, bytes_lost: 5 },
    },
    Facts {
      line_count: 9,
      since: at_minute(5),
      change: Change { added: 2, lost: 3 },
      ending: none,
    },
  ]
}

test "saves that repeat while nobody works are one state, and don't hide the pause" {
  states = history_of([(0, "a"), (20, "a"), (40, "a"), (45, "a\nb")]).states
  expect states.map(state => state.save.name) == ["40", "45"]
  expect states[0].repeats.map(save => save.name) == ["0", "20"]
  expect states[0].facts.ending
    == Ending { lost: 0, pause: 45m, is_abandoned: false, bytes_lost: 0 }
}

test "real saves are compared across an empty one" {
  history = history_of([(0, "a\nb"), (5, ""), (10, "a\nc"), (15, "\n")])
  expect history.empties.map(save => save.name) == ["5", "15"]
  expect history.states.map(state => state.facts.ending?.lost) == [1, none]
}

test "a clock that was set back makes no pause" {
  var tracer = Tracer.new()
  tracer.add(save_at(60, "a"), "a")
  tracer.add(Save { ..save_at(65, "b"), taken: at_minute(5) }, "b")
  expect tracer.history.states[0].facts.ending?.pause == 0s
}

test "the last state before a return is abandoned" {
  expect endings([(0, "a"), (5, "a\nb"), (10, "a\nb\nc"), (15, "a")]).map(end => end?.is_abandoned)
    == [false, false, true, none]
}

test "the same contents after an empty save aren't a return" {
  expect endings([(0, "a"), (5, "a\nb"), (10, ""), (15, "a\nb")]).map(end => end?.is_abandoned)
    == [false, none]
}

test "going back to the same lines is a return, though their order or spacing differs" {
  again = each("b\na", "a\nb\n", "a\r\n  b")
  expect endings([(0, "a\nb"), (5, "a\nb\nc\nd"), (10, again)])[1]?.is_abandoned == true
}

// One of the ways to write down a draft's first few lines.
data Layout { line_count: FewLines, is_reversed: Bool, space: Space, line_end: LineEnd }

type FewLines = Int where 0 <= it <= 4

table Space | text: Str {
  nothing   | ""
  spaces    | "  "
  tab       | "\t"
  no_break  | "\u{a0}"
  wide      | "\u{3000}"
}

table LineEnd | text: Str {
  lf          | "\n"
  cr_lf       | "\r\n"
  cr          | "\r"
}

fn Layout.text(self) -> Text {
  var rows = List.filled_by(@line_count, at => "{@space.text}point {at}{@space.text}")
  if @is_reversed { rows.reverse() }
  (rows + [Text(@space.text)]).join(@line_end.text)
}

test "however its saves are laid out, a history shows each loss and each return to the same lines" (
  layouts: List<Layout>,
) {
  states = history_of(List.filled_by(layouts.size, at => (Int(at), layouts[at].text()))).states
  counts = states.map(state => layouts[state.save.order.major].line_count)
  expect states.sum(state => state.saves().size) == layouts.count(layout => layout.line_count > 0)
  for at in 1..states.size {
    ending = states[at - 1].facts.ending else panic("another state follows")
    expect ending.lost == max(counts[at - 1] - counts[at], 0)
    if counts[at] != counts[at - 1] and counts[..at].has(counts[at]) { expect ending.is_abandoned }
  }
}
