import ./history { History, Save, Tracer }
import ./plan
import ./ranking { Reason, Rules }
import ./samples { at_minute, save_at }

const usual = Rules { pause: 30m, large_deletion: 20, gradual_deletion: 20, keep_last: 1 }

// Saves by name, with the minute of each, and their ledger.
data Shelf { saves: Map<Text, (Int, Text)> = Map(), ledger: Ledger = Ledger {} }

// Thins each piece down to the saves that always stay, and returns their reasons.
fn Shelf.thin(edit self, read: fn(Str) -> Stamp?) -> Map<Text, Reason> {
  stamped = @saves.keys().sorted().filter_map(name => (name, try read(name)))
  var reasons = Map<Text, Reason>()
  for piece, files in stamped.sorted_by(file => file.1.order).group_by(file => file.1.piece) {
    var tracer = Tracer.new(@ledger.trail_of(piece))
    for (name, stamp) in files {
      (minute, text) = @saves[name]
      tracer.add(Save { ..save_at(minute, text), name, order: stamp.order }, text)
    }

    var recalled = @ledger.recall(tracer.history, tracer.walk.trail)
    recalled.former_states = @ledger.former_states_in(recalled.states)
    var course = @ledger.course_of(piece)
    _ = course.follow(edit recalled)
    decided = plan.decide([recalled], usual, at_minute(1_000_000), 0)
    doomed = Set.of(decided.doomed.map(ranked => ranked.save.name))
    @ledger.record(piece, recalled, tracer.walk.trail, doomed)
    @ledger.courses[piece] = course.with_marks_for(recalled.states, doomed)
    @ledger.forget(doomed)
    @saves.retain((name, _) => not doomed.has(name))
    for ranked in decided.kept { reasons[ranked.save.name] = ranked.reason }
  }

  reasons
}

fn Shelf.thin_as_before(edit self) -> Map<Text, Reason> { @thin(name => former_names.parse(name)) }

fn Shelf.thin_as_now(edit self) -> Map<Text, Reason> { @thin(name => names.parse(name, false)) }

// Names that were misread. The two of a kind were one piece and are now two, or the other way
// round.
table Form     | first: Str              | second: Str {
  date         | "gown_2026-02-14_*.txt" | "gown_2027-03-20_*.txt"
  seconds      | "*-18th-century.txt"    | "*-19th-century.txt"
  counter      | "autosave_1920s_*.txt"  | "autosave_1950s_*.txt"
  milliseconds | "cape_*-00-139Z.txt"    | "cape_*-00-412Z.txt"
  two_marks    | "cape_*-00.139Z.txt"    | "cape_*-00-412Z.txt"
}

fn Shelf.save(edit self, title: Str, minute: Int, text: Str) {
  stamp = "{at_minute(minute)}"[..16].replace(":", "-")
  @saves[title.replace("*", stamp)] = (minute, text)
}

fn is_for_good(reason: Reason) -> Bool {
  reason is :abandoned(_)
    | :before_large_deletion(_, _)
    | :before_large_drop(_, _)
    | :before_gradual_deletion(_, _)
    | :before_gradual_drop(_, _)
}

test "however names were misread, each save that the ledger protected goes on staying" (
  form: Form,
  events: List<(samples.Edit, Bool, Bool)>,
) {
  var shelf = Shelf {}, work = samples.Work {}
  for (change, is_first, is_thinned) in events {
    text = work.save_after(change)
    shelf.save(if is_first { form.first } else { form.second }, work.minute, text)
    if is_thinned { _ = shelf.thin_as_before() }
  }

  protected = shelf.thin_as_before().filter((_, reason) => is_for_good(reason))
  shelf.ledger = move_pieces(shelf.ledger)
  for _ in 0..2 { _ = shelf.thin_as_now() }
  for name, _ in protected { expect shelf.saves.has(name) }
}

test "a piece that was only misnamed is thinned as if it had always been read rightly" (
  form: Form,
  earlier: List<samples.Edit>,
  later: List<samples.Edit>,
) {
  var misread = Shelf {}, right = Shelf {}, work = samples.Work {}
  for at, changes in [earlier, later] {
    for change in changes {
      text = work.save_after(change)
      misread.save(form.first, work.minute, text)
      right.save(form.first, work.minute, text)
    }

    if at == 0 {
      _ = misread.thin_as_before()
      misread.ledger = move_pieces(misread.ledger)
    }
  }

  expect misread.thin_as_now() == right.thin_as_now()
}

test "a return is seen to a save that was deleted as a repeat of another piece's" {
  form = each(Form.seconds, Form.counter)
  var shelf = Shelf {}
  shelf.save(form.first, 0, "a")
  shelf.save(form.second, 5, "a")
  shelf.save(form.first, 10, "a\nb")
  _ = shelf.thin_as_before()
  shelf.ledger = move_pieces(shelf.ledger)
  shelf.save(form.first, 15, "a")
  expect shelf.thin_as_now().values().has(:abandoned(1))
}
