// These tests run the real main on a simulated machine. Those of each subject are in scenes/.
import tasks
import server/scenarios { CommandResult, main_host, read_file, run_command, write_file }
import ./model
import ./samples { draft }
import ./scenes/folder {
  counted_back, disk_files, labels_in, numbered, read_numbered, run_with_locked, save, save_next,
  save_series, survivors, work_a_day,
}

pub fn with_tool(scene: fn()) { scenarios.run(main, autostart: false, scene) }

test "a dry run gives each save's reason" with scenarios {
  with_tool(() => {
    work_a_day()
    expect run_command("saves -a 4K --dry-run") == CommandResult {
      stdout: """
        cape_*.txt
          delete  cape_2027-01-05_14-00.txt  1.0 kB  work in progress: 100 lines changed
          delete  cape_2027-01-05_14-05.txt  1.0 kB  same as the next save
          keep    cape_2027-01-05_14-10.txt  1.0 kB  end of a work session: a pause of 2 hours
          delete  cape_2027-01-05_17-00.txt  1.0 kB  work in progress: 2 lines changed
          keep    cape_2027-01-05_17-05.txt  1.1 kB  abandoned direction: 6 lines then given up
          keep    cape_2027-01-05_17-10.txt  1.0 kB  before a large deletion: 50 of 104 lines then lost
          delete  cape_2027-01-05_17-15.txt     0 B  empty
          keep    cape_2027-01-05_17-20.txt   540 B  newest readable save
          leave   cape_2027-01-05_17-25.txt          not readable as text

        Would delete 4 saves (3.1 kB) and keep 4 (3.7 kB). The allowance is 4.0 kB.
        That leaves out 1 save that couldn't be read.

        """,
    }
  })
}

test "a dry run changes nothing" with scenarios {
  with_tool(() => {
    work_a_day()
    before = disk_files()
    expect run_command("saves -n -a 0B").exit_code == 1
    expect disk_files() == before
  })
}

test "a run deletes down to the allowance, and a second one finds nothing to do" with scenarios {
  with_tool(() => {
    work_a_day()
    first = run_command("saves -a 4K")
    expect first.exit_code == 0
    expect first.stdout.contains(
      "Deleted 4 saves (3.1 kB) and kept 4 (3.7 kB). The allowance is 4.0 kB.\n"
    )
    expect survivors() == ["14-10", "17-05", "17-10", "17-20", "17-25"]
    expect read_file("saves/cape.txt") == "the pattern itself"

    expect run_command("saves -a 4K").stdout
      == first.stdout.replace("4 saves (3.1 kB)", "0 saves (0 B)")
  })
}

test "each survivor is labeled with its reason" with scenarios {
  with_tool(() => {
    work_a_day()
    _ = run_command("saves -a 4K")
    expect read_file("saves/thinsaves-labels.txt") == """
      Why each save was kept. thinsaves rewrites this file each time it runs.
      If you move the saves, take thinsaves.ledger with them.

      cape_*.txt
        keep   cape_2027-01-05_14-10.txt  1.0 kB  end of a work session: a pause of 2 hours
        keep   cape_2027-01-05_17-05.txt  1.1 kB  abandoned direction: 6 lines then given up
        keep   cape_2027-01-05_17-10.txt  1.0 kB  before a large deletion: 50 of 104 lines then lost
        keep   cape_2027-01-05_17-20.txt   540 B  newest readable save
        leave  cape_2027-01-05_17-25.txt          not readable as text


      """
  })
}

test "each piece's saves are labeled under its own title" with scenarios {
  with_tool(() => {
    save("14-00", "a")
    save("14-45", "a\nb")
    write_file("saves/cape_2027-01-09_09-00.txt", "a\nb\nc")
    write_file("saves/hood.autosave1", "a")
    write_file("saves/hood.autosave2", "")
    expect run_command("saves -a 1M").exit_code == 0
    expect read_file("saves/thinsaves-labels.txt") == """
      Why each save was kept. thinsaves rewrites this file each time it runs.
      If you move the saves, take thinsaves.ledger with them.

      cape_*.txt
        keep  cape_2027-01-05_14-00.txt  1 B  end of a work session: a pause of 45 minutes
        keep  cape_2027-01-05_14-45.txt  3 B  end of a work session: a pause of 3 days
        keep  cape_2027-01-09_09-00.txt  5 B  newest readable save

      hood.autosave#
        keep  hood.autosave1  1 B  newest readable save
        keep  hood.autosave2  0 B  newest save, but empty


      """
  })
}

test "the saves that always stay do so even beyond the allowance, which is reported"
    with scenarios {
  with_tool(() => {
    work_a_day()
    result = run_command("saves -a 2K")
    expect result.exit_code == 1
    expect result.stdout.ends_with("The saves that always stay exceed the allowance by 680 B.\n")
    expect survivors() == ["17-05", "17-10", "17-20", "17-25"]
  })
}

test "the save that was written last outlasts a second run, though a repeat follows it"
    with scenarios {
  with_tool(() => {
    save("14-05", "a")
    save("14-10", "a\nb")
    _ = tasks.sleep(1m)
    save("14-00", "a")
    _ = tasks.sleep(1m)
    for _ in 0..2 {
      expect run_command("saves -a 0B").stdout.contains("most recently written")
      expect survivors() == ["14-00", "14-10"]
    }
  })
}

test "the options set what counts as a pause, a large deletion and a save" with scenarios {
  with_tool(() => {
    work_a_day()
    write_file("saves/hood.007.txt", "a")
    expect not run_command("saves -a 1M").stdout.contains("hood")
    expect run_command("saves -a 1M --numbered").stdout.contains("hood.#.txt")
    expect not run_command("saves -a 1M --pause 3h").stdout.contains("session")

    save("17-30", draft(152, 204))
    expect run_command("saves -a 1M --large-deletion 2").stdout.contains("2 of 54 lines then lost")
  })
}

test "a mistaken command line is refused" with scenarios {
  with_tool(() => {
    work_a_day()
    arguments = each(
      "saves",
      "saves -a 20",
      "saves -a=-1M",
      "saves -a lots",
      "saves -a 1M --pause 0s",
      "saves -a 1M --large-deletion 0",
      "saves -a 1M --gradual-deletion 0",
      "nowhere -a 1M",
      "saves/cape.txt -a 1M",
    )

    expect run_command(arguments) is CommandResult { exit_code: 2, stdout: "", .. }
  })
}

test "an allowance can be written in several ways" {
  expect Allowance.read(each("2M", "2m", "2MB", "2000k", "2000000B"))?.bytes == 2_000_000
  expect Allowance.read("1.5KiB")?.bytes == 1536
}

test "however often it runs, no allowance at all leaves just the saves that the model keeps" (
  events: List<(samples.Edit, u16?)>,
) with scenarios {
  set_time_limit(120s)
  with_tool(() => {
    var work = samples.Work {}, texts = List<Text>()
    write_file("saves/cape.txt", "the pattern itself")
    for (change, allowance) in events {
      save_next(edit texts, work.save_after(change))
      if allowance is some(size) { expect run_command("saves -a {size}B").exit_code is 0 | 1 }
    }

    var expected = model.must_survive(texts)
    expect run_command("saves -a 0B").exit_code == if expected.is_empty() { 0 } else { 1 }

    left = List.filled_by(texts.size, at => Int(at)).filter(at => read_numbered(at) == texts[at])

    expect left.filter(at => not texts[at].is_blank()) == expected
    if not texts.is_empty() { expect left.has(texts.size - 1) }
  })
}

test "--keep-last refuses anything but a whole number from 1 up" with scenarios {
  with_tool(() => {
    save_series("cape", [draft(0, 10, "pt"), draft(0, 11, "pt")])
    before = disk_files()
    result = run_command("saves -a 0B --keep-last {each("0", "-1", "1.5", "three", "")}")
    expect result is CommandResult { exit_code: 2, stdout: "", .. }
    expect result.stderr.contains("--keep-last") and disk_files() == before
  })
}

test "other saves go to make room for the last ones" with scenarios {
  with_tool(() => {
    save_series("cape", [draft(10, 20, "pt"), draft(10, 26, "pt"), draft(10, 30, "pt")])
    for at, time in ["14-00", "14-05", "14-10", "14-15"] {
      write_file("saves/cape_2027-01-06_{time}.txt", draft(10, 34 + at, "pt"))
    }

    expect run_command("saves -a 600B -n --keep-last 3") == CommandResult {
      stdout: """
        cape_*.txt
          delete  cape_2027-01-05_14-00.txt   60 B  work in progress: 10 lines changed
          delete  cape_2027-01-05_14-05.txt   96 B  work in progress: 6 lines changed
          keep    cape_2027-01-05_14-10.txt  120 B  end of a work session: a pause of 23 hours
          delete  cape_2027-01-06_14-00.txt  144 B  work in progress: 4 lines changed
          keep    cape_2027-01-06_14-05.txt  150 B  one of the last 3 saves
          keep    cape_2027-01-06_14-10.txt  156 B  one of the last 3 saves
          keep    cape_2027-01-06_14-15.txt  162 B  newest readable save

        Would delete 3 saves (300 B) and keep 4 (588 B). The allowance is 600 B.

        """,
    }
  })
}

test "each piece keeps its own last saves, or all that it has, and repeats count as one"
    with scenarios {
  with_tool(() => {
    save_series("cape", [20, 21, 22, 22, 23, 23].map(end => draft(10, end, "pt")))
    write_file("saves/hood_2027-01-05_14-01.txt", draft(10, 14, "arc"))
    write_file("saves/hood_2027-01-05_15-01.txt", draft(10, 15, "arc"))
    expect run_command("saves -a 0B -n --keep-last 3") == CommandResult {
      exit_code: 1,
      stdout: """
        cape_*.txt
          delete  cape_2027-01-05_14-00.txt  60 B  work in progress: 10 lines changed
          keep    cape_2027-01-05_14-05.txt  66 B  one of the last 3 saves
          delete  cape_2027-01-05_14-10.txt  72 B  same as the next save
          keep    cape_2027-01-05_14-15.txt  72 B  one of the last 3 saves
          delete  cape_2027-01-05_14-20.txt  78 B  same as the next save
          keep    cape_2027-01-05_14-25.txt  78 B  newest readable save

        hood_*.txt
          keep  hood_2027-01-05_14-01.txt  28 B  one of the last 3 saves
          keep  hood_2027-01-05_15-01.txt  35 B  newest readable save

        Would delete 3 saves (210 B) and keep 5 (279 B). The allowance is 0 B.
        The saves that always stay exceed the allowance by 279 B.

        """,
    }
  })
}

test "a save that stays for another reason keeps its label, and is one of the last saves"
    with scenarios {
  with_tool(() => {
    save_series("cape", [
      draft(10, 20, "pt"),
      draft(10, 21, "pt"),
      draft(10, 22, "pt"),
      draft(14, 22, "pt"),
      draft(14, 28, "pt"),
      draft(15, 28, "pt"),
      draft(16, 28, "pt"),
    ])
    expect run_command("saves -a 0B -n --keep-last 5") == CommandResult {
      exit_code: 1,
      stdout: """
        cape_*.txt
          delete  cape_2027-01-05_14-00.txt  60 B  work in progress: 10 lines changed
          delete  cape_2027-01-05_14-05.txt  66 B  work in progress: 1 line changed
          keep    cape_2027-01-05_14-10.txt  72 B  before a large deletion: 4 of 12 lines then lost
          keep    cape_2027-01-05_14-15.txt  48 B  one of the last 5 saves
          keep    cape_2027-01-05_14-20.txt  84 B  undecided: the piece has shrunk since this save
          keep    cape_2027-01-05_14-25.txt  78 B  one of the last 5 saves
          keep    cape_2027-01-05_14-30.txt  72 B  newest readable save

        Would delete 2 saves (126 B) and keep 5 (354 B). The allowance is 0 B.
        The saves that always stay exceed the allowance by 354 B.

        """,
    }
  })
}

test "being one of the last saves isn't remembered" with scenarios {
  with_tool(() => {
    save_series("cape", List.filled_by(5, at => draft(10, 20 + at, "pt")))
    expect run_command("saves -a 250B --keep-last 3") == CommandResult {
      stdout: """
        cape_*.txt
          keep  cape_2027-01-05_14-10.txt  72 B  one of the last 3 saves
          keep  cape_2027-01-05_14-15.txt  78 B  one of the last 3 saves
          keep  cape_2027-01-05_14-20.txt  84 B  newest readable save

        Deleted 2 saves (126 B) and kept 3 (234 B). The allowance is 250 B.

        """,
    }

    save("14-25", draft(10, 25, "pt"))
    save("14-30", draft(10, 26, "pt"))
    expect run_command("saves -a 0B --keep-last 3") == CommandResult {
      exit_code: 1,
      stdout: """
        cape_*.txt
          keep  cape_2027-01-05_14-20.txt  84 B  one of the last 3 saves
          keep  cape_2027-01-05_14-25.txt  90 B  one of the last 3 saves
          keep  cape_2027-01-05_14-30.txt  96 B  newest readable save

        Deleted 2 saves (150 B) and kept 3 (270 B). The allowance is 0 B.
        The saves that always stay exceed the allowance by 270 B.

        """,
    }

    expect run_command("saves -a 0B") == CommandResult {
      exit_code: 1,
      stdout: """
        cape_*.txt
          keep  cape_2027-01-05_14-30.txt  96 B  newest readable save

        Deleted 2 saves (174 B) and kept 1 (96 B). The allowance is 0 B.
        The saves that always stay exceed the allowance by 96 B.

        """,
    }
  })
}

test "a save that can't be read isn't one of the last saves" with scenarios {
  with_tool(() => {
    save_series("cape", [draft(10, 20, "pt"), draft(10, 21, "pt"), "a\0b", draft(10, 23, "pt")])
    expect run_command("saves -a 0B -n --keep-last 2") == CommandResult {
      exit_code: 1,
      stdout: """
        cape_*.txt
          delete  cape_2027-01-05_14-00.txt  60 B  work in progress: 10 lines changed
          keep    cape_2027-01-05_14-05.txt  66 B  one of the last 2 saves
          leave   cape_2027-01-05_14-10.txt        not readable as text
          keep    cape_2027-01-05_14-15.txt  78 B  newest readable save

        Would delete 1 save (60 B) and keep 2 (144 B). The allowance is 0 B.
        That leaves out 1 save that couldn't be read.
        The saves that always stay exceed the allowance by 144 B.

        """,
    }
  })
}

test "empty saves neither push out the last real ones nor take their room" with scenarios {
  with_tool(() => {
    save_series("cape", [
      draft(10, 20, "pt"),
      draft(10, 21, "pt"),
      " ".repeat(100),
      draft(10, 22, "pt"),
      "",
      "\n",
    ])
    expect run_command("saves -a 198B --keep-last 2").exit_code == 0
    expect survivors() == ["14-00", "14-05", "14-15", "14-20", "14-25"]
    expect run_command("saves -a 0B --keep-last 2").exit_code == 1
    expect survivors() == ["14-05", "14-15", "14-25"]
  })
}

// The locked save is counted back from the newest.
data KeepingRun { allowance: u8, count: FewSaves, locked: samples.Amount? }
type FewSaves = Int where 1 <= it <= 6

test "from run to run, the model's last saves stay, and the others are ranked as without the option" (
  events: List<(samples.Edit, samples.Edit, KeepingRun?)>,
) with scenarios {
  set_time_limit(120s)
  with_tool(() => {
    var work = samples.Work {}, texts = List<Text>()
    for (first, second, planned) in events {
      for change in [first, second] { save_next(edit texts, work.save_after(change)) }
      run = planned else continue
      locked_at = run.locked.map(back => counted_back(texts, back))
      readable =
        List.filled_by(texts.size, at => if at == locked_at { none } else { read_numbered(at) })
      last = model.last_saves(readable, run.count)

      locked: List<Text> = if locked_at is some(at) { [numbered(at)] } else { [] }
      var expected = labels_in(run_with_locked(locked, "saves -n -a 1G"))
      protected = labels_in(run_with_locked(locked, "saves -n -a 0B"))
      for at in last {
        expected[at] = protected.get(at) else "one of the last {run.count} saves"
      }

      option = "--keep-last {run.count}"
      expect labels_in(run_with_locked(locked, "saves -n -a 1G {option}")) == expected

      expect run_with_locked(locked, "saves -a {run.allowance}B {option}").exit_code is 0 | 1
      for at in last { expect read_numbered(at) == texts[at] }
    }
  })
}

test "a label groups the digits of both its counts" with scenarios {
  with_tool(() => {
    save_series("cape", [1200, 11].map(count => draft(0, count, "")))
    save_series("hood", [2000, 1600, 1260, 1000].map(count => draft(0, count, "")))
    expect run_command("saves -a 0B -n --large-deletion 2000 --keep-last 1000") == CommandResult {
      exit_code: 1,
      stdout: """
        cape_*.txt
          keep  cape_2027-01-05_14-00.txt  4.9 kB  before a large deletion: 1,189 of 1,200 lines then lost
          keep  cape_2027-01-05_14-05.txt    23 B  newest readable save

        hood_*.txt
          keep  hood_2027-01-05_14-00.txt  8.9 kB  before a gradual deletion: 1,000 of 2,000 lines then lost
          keep  hood_2027-01-05_14-05.txt  6.9 kB  before a large deletion: 1.4 kB of 5.3 kB then lost
          keep  hood_2027-01-05_14-10.txt  5.2 kB  before a large deletion: 1.0 kB of 3.9 kB then lost
          keep  hood_2027-01-05_14-15.txt  3.9 kB  newest readable save

        Would delete 0 saves (0 B) and keep 6 (29.8 kB). The allowance is 0 B.
        The saves that always stay exceed the allowance by 29.8 kB.

        """,
    }
  })
}

test "the totals are grouped too" with scenarios {
  with_tool(() => {
    main_host().edit_disk(disk => {
      for number in 0..2000 { disk.files["saves/cape.autosave{number}"] = ['a'] }
    })

    expect run_command("saves -a 1K -n").stdout.ends_with(
      "Would delete 1,000 saves (1.0 kB) and keep 1,000 (1.0 kB). The allowance is 1.0 kB.\n"
    )
  })
}
