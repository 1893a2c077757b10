// Saves that can't be opened for a while, or may still be open for writing.
import tasks
import server/scenarios { CommandResult, main_host, run_command }
import ../main { with_tool }
import ../model
import ../samples { draft }
import ./folder {
  cape, counted_back, kept_in, numbered, read_numbered, run_with_locked, save, save_next,
  save_series, survivors,
}

with scenarios

test "a save that can't be opened is left and reported, and the one before it stays" {
  with_tool(() => {
    for time in ["14-00", "14-05", "14-10"] { save(time, "as of {time}") }
    result = run_with_locked([cape("14-10")], "saves -a 11B")
    expect result.exit_code == 0 and result.stdout.contains("no permission to read it")
    expect survivors() == ["14-05", "14-10"]
  })
}

test "an abandoned save stays, though the save that shows it up can't be read for one run" {
  with_tool(() => {
    save("14-00", draft(0, 100))
    save("14-05", draft(0, 110))
    save("14-10", draft(0, 112))
    save("14-15", draft(0, 110))
    save("14-20", draft(0, 110) + draft(200, 210))

    // Either the state that the work went back to, or the return itself.
    locked = each("14-05", "14-15")
    expect run_with_locked([cape(locked)], "saves -a 0B").exit_code == 1
    expect survivors().has("14-10")

    expect run_command("saves -a 0B").stdout.contains("abandoned direction: 2 lines")
    expect survivors() == ["14-10", "14-20"]
  })
}

test "a decline keeps its start while a save in it can't be read" {
  with_tool(() => {
    save_series("cape", [
      draft(0, 100, "pt"),
      draft(10, 100, "pt"),
      draft(20, 100, "pt"),
      draft(20, 100, "pt", hems: 16),
    ])
    expect kept_in(run_with_locked([cape("14-10")], "saves -a 0B"))[0]
      == "keep {cape("14-00")} 590 B undecided: the piece has shrunk since this save"

    expect kept_in(run_command("saves -a 0B"))[0]
      == "keep {cape("14-00")} 590 B before a gradual deletion: 20 of 100 lines then lost"
  })
}

// A run during which some saves can't be opened. They're counted back from the newest.
data HamperedRun { allowance: u8, locked: List<samples.Amount> }

test "whichever saves can't be read for a while, none that the model keeps is deleted" (
  events: List<(samples.Edit, HamperedRun?)>,
) {
  set_time_limit(120s)
  with_tool(() => {
    var work = samples.Work {}, texts = List<Text>()
    for (change, hampered) in events {
      save_next(edit texts, work.save_after(change))
      run = hampered else continue
      locked = run.locked.map(back => numbered(counted_back(texts, back)))
      expect run_with_locked(locked, "saves -a {run.allowance}B").exit_code is 0 | 1
    }

    if not texts.is_empty() { expect run_command("saves -a 0B").exit_code is 0 | 1 }
    for at in model.must_survive(texts) { expect read_numbered(at) == texts[at] }
  })
}

// The system only tells a file's owner whether it's open.
fn run_as_another_user(arguments: Str) -> CommandResult {
  main_host().edit_disk(disk => { disk.user = 1234 })
  result = run_command(arguments)
  main_host().edit_disk(disk => { disk.user = 0 })
  result
}

test "another user's run leaves the saves that may be open" {
  with_tool(() => {
    for at, time in ["14-00", "14-05", "14-10"] {
      _ = tasks.sleep(6m)
      save(time, draft(1, 101 + at, "p"))
    }

    expect run_as_another_user("saves -a 1K") == CommandResult {
      stdout: """
        cape_*.txt
          keep   cape_2027-01-05_14-00.txt  492 B  newest readable save
          leave  cape_2027-01-05_14-05.txt         may still be open for writing
          leave  cape_2027-01-05_14-10.txt         may still be open for writing

        Deleted 0 saves (0 B) and kept 1 (492 B). The allowance is 1.0 kB.
        That leaves out 2 saves that couldn't be read.

        """,
    }

    expect survivors() == ["14-00", "14-05", "14-10"]
  })
}

test "a save that may be half written isn't judged until it has stood for 10 minutes" {
  with_tool(() => {
    save_series("cape", [draft(1, 101, "p"), draft(1, 102, "p"), draft(1, 103, "p")])
    _ = tasks.sleep(1h)
    save("14-15", draft(1, 51, "p"))
    _ = run_as_another_user("saves -a 0B --keep-last 3")
    expect survivors() == ["14-00", "14-05", "14-10", "14-15"]

    save("14-15", draft(1, 104, "p"))
    _ = tasks.sleep(11m)
    expect kept_in(run_as_another_user("saves -a 0B"))
      == ["keep {cape("14-15")} 510 B newest readable save"]
  })
}

test "the saves around one that may be open stay, as they do around one that is" {
  with_tool(() => {
    save_series("cape", List.filled_by(5, at => draft(1, 101 + at, "p")))
    _ = tasks.sleep(1h)
    save("14-10", draft(1, 103, "p"))
    expect run_as_another_user("saves -a 0B").stdout.count("a save that can't be read yet") == 2
    expect survivors() == ["14-05", "14-10", "14-15", "14-20"]
  })
}
