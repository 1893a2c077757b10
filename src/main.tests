// These tests run the real main on a simulated machine.
import server/scenarios { CommandResult, run_command, write_file }
import ./samples { draft }

fn with_tool(scene: fn()) { scenarios.run(main, autostart: false, scene) }

fn cape(time: Str) -> Text { "cape_2027-01-05_{time}.txt" }

fn save(time: Str, text: Str) { write_file("saves/{cape(time)}", text) }

// A day's work, with a save of every kind.
fn work_a_day() {
  save("14-00", draft(100, 200))
  save("14-05", draft(100, 202))
  save("14-10", draft(100, 202))
  save("17-00", draft(100, 204))
  save("17-05", draft(100, 210))
  save("17-10", draft(100, 204))
  save("17-15", "")
  save("17-20", draft(150, 204))
  save("17-25", "point\0\0\0")
  write_file("saves/cape.txt", "the pattern itself")
}

test "the plan gives each save's reason" with scenarios {
  with_tool(() => {
    work_a_day()
    expect run_command("saves -a 4K") == CommandResult {
      stdout: """
        cape_*.txt
          delete  cape_2027-01-05_14-00.txt  1.0 kB  work in progress: 100 lines changed
          delete  cape_2027-01-05_14-05.txt  1.0 kB  same as the next save
          keep    cape_2027-01-05_14-10.txt  1.0 kB  end of a work session: a pause of 2 hours
          delete  cape_2027-01-05_17-00.txt  1.0 kB  work in progress: 2 lines changed
          keep    cape_2027-01-05_17-05.txt  1.1 kB  abandoned direction: 6 lines then given up
          keep    cape_2027-01-05_17-10.txt  1.0 kB  before a large deletion: 50 of 104 lines then lost
          delete  cape_2027-01-05_17-15.txt     0 B  empty
          keep    cape_2027-01-05_17-20.txt   540 B  newest readable save
          leave   cape_2027-01-05_17-25.txt          not readable as text

        Would delete 4 saves (3.1 kB) and keep 4 (3.7 kB). The allowance is 4.0 kB.

        """,
    }
  })
}

test "the options set what counts as a pause, a large deletion and a save" with scenarios {
  with_tool(() => {
    work_a_day()
    write_file("saves/hood.007.txt", "a")
    expect not run_command("saves -a 1M").stdout.contains("hood")
    expect run_command("saves -a 1M --numbered").stdout.contains("hood.#.txt")
    expect not run_command("saves -a 1M --pause 3h").stdout.contains("session")

    save("17-30", draft(152, 204))
    expect run_command("saves -a 1M --large-deletion 2").stdout.contains("2 of 54 lines then lost")
  })
}

test "a mistaken command line is refused" with scenarios {
  with_tool(() => {
    work_a_day()
    arguments = each(
      "saves",
      "saves -a 20",
      "saves -a=-1M",
      "saves -a lots",
      "saves -a 1M --pause 0s",
      "saves -a 1M --large-deletion 0",
      "nowhere -a 1M",
      "saves/cape.txt -a 1M",
    )

    expect run_command(arguments) is CommandResult { exit_code: 2, stdout: "", .. }
  })
}

test "an allowance can be written in several ways" {
  expect Allowance.read(each("2M", "2m", "2MB", "2000k", "2000000B"))?.bytes == 2_000_000
  expect Allowance.read("1.5KiB")?.bytes == 1536
}
