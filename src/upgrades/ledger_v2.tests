import ../ranking { Reason }
import ../samples { at_minute }
import ../shelf { Shelf }

// These two leave only the saves that always stay, and return their reasons.
fn Shelf.thin_as_before(edit self) -> Map<Int, Reason> {
  @thin_reading(name => former_names.parse(name), 0)
}

fn Shelf.thin_as_now(edit self) -> Map<Int, Reason> {
  @thin_reading(name => names.parse(name, false), 0)
}

// Names that were misread. The two of a kind were one piece and are now two, or the other way
// round.
table Form     | first: Str              | second: Str {
  date         | "gown_2026-02-14_*.txt" | "gown_2027-03-20_*.txt"
  seconds      | "*-18th-century.txt"    | "*-19th-century.txt"
  counter      | "autosave_1920s_*.txt"  | "autosave_1950s_*.txt"
  milliseconds | "cape_*-00-139Z.txt"    | "cape_*-00-412Z.txt"
  two_marks    | "cape_*-00.139Z.txt"    | "cape_*-00-412Z.txt"
}

// The year matters: 2027 could be misread as 20:27, but 1970 is no time of day.
fn Shelf.save(edit self, title: Str, minute: Int, text: Str) {
  stamp = "{at_minute(minute)}"[..16].replace("1970", "2027").replace(":", "-")
  @names[minute] = title.replace("*", stamp)
  @saves[minute] = text
}

fn is_for_good(reason: Reason) -> Bool {
  reason is :abandoned(_)
    | :before_large_deletion(_, _)
    | :before_large_drop(_, _)
    | :before_gradual_deletion(_, _)
    | :before_gradual_drop(_, _)
}

test "however names were misread, each save that the ledger protected goes on staying" (
  form: Form,
  events: List<(samples.Edit, Bool, Bool)>,
) {
  var shelf = Shelf {}, work = samples.Work {}
  for (change, is_first, is_thinned) in events {
    text = work.save_after(change)
    shelf.save(if is_first { form.first } else { form.second }, work.minute, text)
    if is_thinned { _ = shelf.thin_as_before() }
  }

  protected = shelf.thin_as_before().filter((_, reason) => is_for_good(reason))
  shelf.ledger = move_pieces(shelf.ledger)
  for _ in 0..2 { _ = shelf.thin_as_now() }
  for minute, _ in protected { expect shelf.saves.has(minute) }
}

test "a piece that was only misnamed is thinned as if it had always been read rightly" (
  form: Form,
  earlier: List<samples.Edit>,
  later: List<samples.Edit>,
) {
  var misread = Shelf {}, right = Shelf {}, work = samples.Work {}
  for at, changes in [earlier, later] {
    for change in changes {
      text = work.save_after(change)
      misread.save(form.first, work.minute, text)
      right.save(form.first, work.minute, text)
    }

    if at == 0 {
      _ = misread.thin_as_before()
      misread.ledger = move_pieces(misread.ledger)
    }
  }

  expect misread.thin_as_now() == right.thin_as_now()
}

test "a return is seen to a save that was deleted as a repeat of another piece's" {
  form = each(Form.seconds, Form.counter)
  var shelf = Shelf {}
  shelf.save(form.first, 0, "a")
  shelf.save(form.second, 5, "a")
  shelf.save(form.first, 10, "a\nb")
  _ = shelf.thin_as_before()
  shelf.ledger = move_pieces(shelf.ledger)
  shelf.save(form.first, 15, "a")
  expect shelf.thin_as_now().values().has(:abandoned(1))
}
