// Work that is taken out a little at a time.
import server/scenarios { CommandResult, run_command, write_file }
import ../course
import ../main { with_tool }
import ../model
import ../samples { draft }
import ./folder {
  autosave, counted_back, labels_in, numbered, run_with_locked, save, save_next, save_series,
  saved_ledger,
}

with scenarios

test "the fullest save before a gradual deletion stays" {
  with_tool(() => {
    save_series(
      "cape",
      List.filled_by(8, at => draft(15 * at, 200, "pt")) + [draft(105, 200, "pt", hems: 5)],
    )
    save_series("cuff", [draft(0, 16, "pt"), draft(0, 16, "pt"), draft(2, 16, "pt"), ""])
    write_file("saves/cuff_2027-01-05_16-15.txt", draft(4, 16, "pt"))
    expect run_command("saves -a 2500B -n") == CommandResult {
      stdout: """
        cape_*.txt
          keep    cape_2027-01-05_14-00.txt  1.3 kB  before a gradual deletion: 105 of 200 lines then lost
          delete  cape_2027-01-05_14-05.txt  1.2 kB  work in progress: 30 lines changed
          delete  cape_2027-01-05_14-10.txt  1.1 kB  work in progress: 30 lines changed
          delete  cape_2027-01-05_14-15.txt  1.0 kB  work in progress: 30 lines changed
          delete  cape_2027-01-05_14-20.txt   940 B  work in progress: 30 lines changed
          delete  cape_2027-01-05_14-25.txt   850 B  work in progress: 30 lines changed
          delete  cape_2027-01-05_14-30.txt   760 B  work in progress: 30 lines changed
          delete  cape_2027-01-05_14-35.txt   665 B  work in progress: 15 lines changed
          keep    cape_2027-01-05_14-40.txt   695 B  newest readable save

        cuff_*.txt
          delete  cuff_2027-01-05_14-00.txt  86 B  same as the next save
          keep    cuff_2027-01-05_14-05.txt  86 B  before a gradual deletion: 4 of 16 lines then lost
          keep    cuff_2027-01-05_14-10.txt  76 B  end of a work session: a pause of 2 hours
          delete  cuff_2027-01-05_14-15.txt   0 B  empty
          keep    cuff_2027-01-05_16-15.txt  66 B  newest readable save

        Would delete 9 saves (6.7 kB) and keep 5 (2.2 kB). The allowance is 2.5 kB.

        """,
    }
  })
}

test "regaining 4 lines doesn't end a decline, but 5 do" {
  with_tool(() => {
    save_series("cape", [
      draft(0, 100, "pt"),
      draft(10, 100, "pt"),
      draft(10, 100, "pt", hems: 4),
      draft(24, 100, "pt", hems: 4),
      draft(24, 100, "pt", hems: 9),
    ])
    save_series("hood", [
      draft(0, 100, "pt"),
      draft(10, 100, "pt"),
      draft(10, 100, "pt", hems: 5),
      draft(25, 100, "pt", hems: 5),
      draft(29, 100, "pt", hems: 5),
      draft(29, 100, "pt", hems: 10),
    ])
    expect run_command("saves -a 0B -n") == CommandResult {
      exit_code: 1,
      stdout: """
        cape_*.txt
          keep    cape_2027-01-05_14-00.txt  590 B  before a gradual deletion: 20 of 100 lines then lost
          delete  cape_2027-01-05_14-05.txt  540 B  work in progress: 10 lines changed
          delete  cape_2027-01-05_14-10.txt  564 B  work in progress: 18 lines changed
          delete  cape_2027-01-05_14-15.txt  480 B  work in progress: 14 lines changed
          keep    cape_2027-01-05_14-20.txt  510 B  newest readable save

        hood_*.txt
          delete  hood_2027-01-05_14-00.txt  590 B  work in progress: 110 lines changed
          delete  hood_2027-01-05_14-05.txt  540 B  work in progress: 10 lines changed
          delete  hood_2027-01-05_14-10.txt  570 B  work in progress: 20 lines changed
          delete  hood_2027-01-05_14-15.txt  480 B  work in progress: 19 lines changed
          delete  hood_2027-01-05_14-20.txt  456 B  work in progress: 4 lines changed
          keep    hood_2027-01-05_14-25.txt  486 B  newest readable save

        Would delete 8 saves (4.2 kB) and keep 3 (1.6 kB). The allowance is 0 B.
        The saves that always stay exceed the allowance by 1.6 kB.

        """,
    }
  })
}

fn drawing(text_size: Int) -> Text { "<svg>\n{"M".repeat(text_size - 11)}\n</svg>\n" }

test "declines in text size are followed too" {
  with_tool(() => {
    save_series("cape", [4000, 3400, 3649, 3000, 3250].map(size => drawing(size)), "svg")
    save_series("hood", [2000, 1500, 1001, 1251, 1240].map(size => drawing(size)), "svg")
    expect run_command("saves -a 0B -n") == CommandResult {
      exit_code: 1,
      stdout: """
        cape_*.svg
          keep    cape_2027-01-05_14-00.svg  4.0 kB  before a gradual deletion: 1.0 kB of 4.0 kB then lost
          delete  cape_2027-01-05_14-05.svg  3.4 kB  work in progress: 3 lines changed
          delete  cape_2027-01-05_14-10.svg  3.7 kB  work in progress: 3 lines changed
          delete  cape_2027-01-05_14-15.svg  3.0 kB  work in progress: 3 lines changed
          keep    cape_2027-01-05_14-20.svg  3.3 kB  newest readable save

        hood_*.svg
          delete  hood_2027-01-05_14-00.svg  2.0 kB  work in progress: 4 lines changed
          delete  hood_2027-01-05_14-05.svg  1.5 kB  work in progress: 3 lines changed
          delete  hood_2027-01-05_14-10.svg  1.0 kB  work in progress: 3 lines changed
          keep    hood_2027-01-05_14-15.svg  1.3 kB  undecided: the piece has shrunk since this save
          keep    hood_2027-01-05_14-20.svg  1.2 kB  newest readable save

        Would delete 6 saves (14.6 kB) and keep 4 (9.8 kB). The allowance is 0 B.
        The saves that always stay exceed the allowance by 9.8 kB.

        """,
    }
  })
}

test "a gradual deletion is as deep as a large one by default" {
  with_tool(() => {
    save_series("cape", [draft(0, 60, "pt"), draft(12, 60, "pt"), draft(17, 60, "pt")])
    save_series("hood", [draft(0, 60, "pt"), draft(6, 60, "pt"), draft(12, 60, "pt")])
    expect run_command("saves -a 0B -n --large-deletion 10") == CommandResult {
      exit_code: 1,
      stdout: """
        cape_*.txt
          keep    cape_2027-01-05_14-00.txt  350 B  before a large deletion: 12 of 60 lines then lost
          delete  cape_2027-01-05_14-05.txt  288 B  work in progress: 17 lines changed
          keep    cape_2027-01-05_14-10.txt  258 B  newest readable save

        hood_*.txt
          keep    hood_2027-01-05_14-00.txt  350 B  before a gradual deletion: 12 of 60 lines then lost
          delete  hood_2027-01-05_14-05.txt  320 B  work in progress: 12 lines changed
          keep    hood_2027-01-05_14-10.txt  288 B  newest readable save

        Would delete 2 saves (608 B) and keep 4 (1.2 kB). The allowance is 0 B.
        The saves that always stay exceed the allowance by 1.2 kB.

        """,
    }
  })
}

test "a decline goes on from run to run, and each run applies its own option to the depth" {
  with_tool(() => {
    save_series("cape", [draft(0, 120, "pt"), draft(6, 120, "pt"), draft(12, 120, "pt")])
    expect run_command("saves -a 0B") == CommandResult {
      exit_code: 1,
      stdout: """
        cape_*.txt
          keep  cape_2027-01-05_14-00.txt  730 B  undecided: the piece has shrunk since this save
          keep  cape_2027-01-05_14-10.txt  668 B  newest readable save

        Deleted 1 save (700 B) and kept 2 (1.4 kB). The allowance is 0 B.
        The saves that always stay exceed the allowance by 1.4 kB.

        """,
    }

    save("14-15", draft(24, 120, "pt"))
    save("14-20", draft(24, 120, "pt", hems: 2))
    save("14-25", draft(24, 120, "pt", hems: 8))
    expect run_command("saves -a 0B") == CommandResult {
      exit_code: 1,
      stdout: """
        cape_*.txt
          keep  cape_2027-01-05_14-00.txt  730 B  before a gradual deletion: 24 of 120 lines then lost
          keep  cape_2027-01-05_14-25.txt  644 B  newest readable save

        Deleted 3 saves (1.9 kB) and kept 2 (1.4 kB). The allowance is 0 B.
        The saves that always stay exceed the allowance by 1.4 kB.

        """,
    }

    expect run_command("saves -a 0B --gradual-deletion 24") == CommandResult {
      exit_code: 1,
      stdout: """
        cape_*.txt
          keep  cape_2027-01-05_14-00.txt  730 B  before a gradual deletion: 24 of 120 lines then lost
          keep  cape_2027-01-05_14-25.txt  644 B  newest readable save

        Deleted 0 saves (0 B) and kept 2 (1.4 kB). The allowance is 0 B.
        The saves that always stay exceed the allowance by 1.4 kB.

        """,
    }

    expect run_command("saves -a 0B --gradual-deletion 25") == CommandResult {
      exit_code: 1,
      stdout: """
        cape_*.txt
          keep  cape_2027-01-05_14-25.txt  644 B  newest readable save

        Deleted 1 save (730 B) and kept 1 (644 B). The allowance is 0 B.
        The saves that always stay exceed the allowance by 644 B.

        """,
    }
  })
}

fn saved_course() -> course.Course {
  known = saved_ledger() else panic("it was just saved")
  known.courses.values()[0]
}

test "the ledger has a mark for each deleted state, and learns nothing while out of order" {
  with_tool(() => {
    for at, count in [100, 100, 90, 95] { autosave(at + 1, draft(0, count, "pt")) }
    _ = run_command("saves -a 0B")
    learned = saved_course()
    expect learned.marks.map(mark => (mark.order.major, Int(mark.amounts.lines)))
      == [(2, 100), (3, 90)]
    expect learned.depths.values().map(depths => depths.lines) == [10]

    autosave(1, draft(0, 200, "pt"))
    expect run_command("saves -a 0B").stdout.count("out of order") == 2
    expect saved_course() == learned
  })
}

// A step that's too small to be a large deletion by itself, so that declines decide what stays.
type Trim = erase(FewLines) | write(FewLines) | shorten(Fifties) | lengthen(Fifties) | rest | blank
type FewLines = Int where 1 <= it <= 7
type Fifties = Int where 1 <= it <= 15

// A draft, and a long line after it.
data Trimmed { first: Int = 0, end: Int = 40, outline: Int = 2000 }

fn Trimmed.save_after(edit self, trim: Trim) -> Text {
  match trim {
    :erase(count) => @first = min(@first + count, @end)
    :write(count) => @end += count
    :shorten(fifties) => @outline = max(@outline - 50 * fifties, 1)
    :lengthen(fifties) => @outline += 50 * fifties
    :rest => {}
    :blank => return "\n"
  }

  draft(@first, @end) + "M".repeat(@outline)
}

fn expect_declines(result: CommandResult, take expected: Map<Int, Text>, was_hampered: Bool) {
  var labels = labels_in(result)

  // The saves on either side of an unreadable one are compared, and that protection lasts.
  if was_hampered {
    for at, label in labels {
      if label.starts_with("before a large deletion") or label.starts_with("abandoned") {
        _ = expected.swap_remove(at)
      }
    }
  }

  labels.retain((_, label) => label.contains("gradual") or label.contains("shrunk"))
  expect labels == expected
}

// The locked save is counted back from the newest.
data TrimmingRun { allowance: u16, locked: samples.Amount? }

test "however often it runs, and whatever can't be read for a while, it finds the model's declines" (
  events: List<(Trim, Trim, TrimmingRun?)>,
  least_lines: FewLines?,
) {
  set_time_limit(480s)
  with_tool(() => {
    option = if least_lines is some(count) { " --gradual-deletion {count}" } else { "" }
    var work = Trimmed {}, texts = List<Text>(), was_hampered = false
    for (first, second, planned) in events {
      for trim in [first, second] { save_next(edit texts, work.save_after(trim)) }
      run = planned else continue
      arguments = "saves -a {run.allowance % 16_000}B{option}"
      if run.locked is some(back) {
        _ = run_with_locked([numbered(counted_back(texts, back))], arguments)
        was_hampered = true
      } else {
        result = run_command(arguments)
        expect_declines(result, model.decline_labels(texts, least_lines else 20), was_hampered)
      }
    }

    last = run_command("saves -a 0B{option}")
    expect_declines(last, model.decline_labels(texts, least_lines else 20), was_hampered)
  })
}
