// These tests run the real main on a simulated machine. Those of each subject are in scenes/.
import tasks
import server/scenarios { CommandResult, read_file, run_command, write_file }
import ./model
import ./samples { draft }
import ./scenes/folder {
  disk_files, read_numbered, save, save_next, save_series, survivors, work_a_day,
}

pub fn with_tool(scene: fn()) { scenarios.run(main, autostart: false, scene) }

test "a dry run changes nothing" with scenarios {
  with_tool(() => {
    work_a_day()
    before = disk_files()
    expect run_command("saves -n -a 0B").exit_code == 1
    expect disk_files() == before
  })
}

test "a run deletes down to the allowance, and a second one finds nothing to do" with scenarios {
  with_tool(() => {
    work_a_day()
    first = run_command("saves -a 4K")
    expect first.exit_code == 0
    expect first.stdout.contains(
      "Deleted 4 saves (3.1 kB) and kept 4 (3.7 kB). The allowance is 4.0 kB.\n"
    )
    expect survivors() == ["14-10", "17-05", "17-10", "17-20", "17-25"]
    expect read_file("saves/cape.txt") == "the pattern itself"

    expect run_command("saves -a 4K").stdout
      == first.stdout.replace("4 saves (3.1 kB)", "0 saves (0 B)")
  })
}

test "the saves that always stay do so even beyond the allowance, which is reported"
    with scenarios {
  with_tool(() => {
    work_a_day()
    result = run_command("saves -a 2K")
    expect result.exit_code == 1
    expect result.stdout.ends_with("The saves that always stay exceed the allowance by 680 B.\n")
    expect survivors() == ["17-05", "17-10", "17-20", "17-25"]
  })
}

test "the save that was written last outlasts a second run, though a repeat follows it"
    with scenarios {
  with_tool(() => {
    save("14-05", "a")
    save("14-10", "a\nb")
    _ = tasks.sleep(1m)
    save("14-00", "a")
    _ = tasks.sleep(1m)
    for _ in 0..2 {
      expect run_command("saves -a 0B").stdout.contains("most recently written")
      expect survivors() == ["14-00", "14-10"]
    }
  })
}

test "a return is seen to a save that an earlier run deleted" with scenarios {
  with_tool(() => {
    save_series("cape", [40, 42, 44].map(end => draft(10, end, "pt")))
    expect run_command("saves -a 250B") == CommandResult {
      stdout: """
        cape_*.txt
          keep  cape_2027-01-05_14-10.txt  204 B  newest readable save

        Deleted 2 saves (372 B) and kept 1 (204 B). The allowance is 250 B.

        """,
    }

    save("14-15", draft(10, 40, "pt"))
    save("14-20", draft(10, 40, "pt") + draft(0, 7, "dart"))
    expect run_command("saves -a 450B") == CommandResult {
      stdout: """
        cape_*.txt
          keep  cape_2027-01-05_14-10.txt  204 B  abandoned direction: 4 lines then given up
          keep  cape_2027-01-05_14-20.txt  229 B  newest readable save

        Deleted 1 save (180 B) and kept 2 (433 B). The allowance is 450 B.

        """,
    }
  })
}

test "however often it runs, no allowance at all leaves just the saves that the model keeps" (
  events: List<(samples.Edit, u16?)>,
) with scenarios {
  set_time_limit(120s)
  with_tool(() => {
    var work = samples.Work {}, texts = List<Text>()
    write_file("saves/cape.txt", "the pattern itself")
    for (change, allowance) in events {
      save_next(edit texts, work.save_after(change))
      if allowance is some(size) { expect run_command("saves -a {size}B").exit_code is 0 | 1 }
    }

    var expected = model.must_survive(texts)
    expect run_command("saves -a 0B").exit_code == if expected.is_empty() { 0 } else { 1 }

    left = List.filled_by(texts.size, at => Int(at)).filter(at => read_numbered(at) == texts[at])

    expect left.filter(at => not texts[at].is_blank()) == expected
    if not texts.is_empty() { expect left.has(texts.size - 1) }
  })
}

test "the options set what counts as a pause, a large deletion and a save" with scenarios {
  with_tool(() => {
    work_a_day()
    write_file("saves/hood.007.txt", "a")
    expect not run_command("saves -a 1M").stdout.contains("hood")
    expect run_command("saves -a 1M --numbered").stdout.contains("hood.#.txt")
    expect not run_command("saves -a 1M --pause 3h").stdout.contains("session")

    save("17-30", draft(152, 204))
    expect run_command("saves -a 1M --large-deletion 2").stdout.contains("2 of 54 lines then lost")
  })
}

test "a mistaken command line is refused" with scenarios {
  with_tool(() => {
    work_a_day()
    arguments = each(
      "saves",
      "saves -a 20",
      "saves -a=-1M",
      "saves -a lots",
      "saves -a 1M --pause 0s",
      "saves -a 1M --large-deletion 0",
      "saves -a 1M --gradual-deletion 0",
      "nowhere -a 1M",
      "saves/cape.txt -a 1M",
    )

    expect run_command(arguments) is CommandResult { exit_code: 2, stdout: "", .. }
  })
}

test "an allowance with no unit is refused, and nothing is changed" with scenarios {
  with_tool(() => {
    save_series("cape", ["hem\n", "hem\ndart\n"])
    before = disk_files()
    result = run_command("saves -a 20")
    expect result is CommandResult { exit_code: 2, stdout: "", .. }
    expect result.stderr.contains("unit") and disk_files() == before
  })
}

test "an allowance can be written in several ways" {
  expect Allowance.read(each("2M", "2m", "2MB", "2000k", "2000000B"))?.bytes == 2_000_000
  expect Allowance.read("1.5KiB")?.bytes == 1536
}
