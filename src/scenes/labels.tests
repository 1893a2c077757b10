// What the report and the file of labels say.
import server/scenarios { CommandResult, main_host, read_file, run_command, write_file }
import ../main { with_tool }
import ../samples { draft }
import ./folder { save, save_series, work_a_day }

with scenarios

test "a dry run gives each save's reason" {
  with_tool(() => {
    work_a_day()
    expect run_command("saves -a 4K --dry-run") == CommandResult {
      stdout: """
        cape_*.txt
          delete  cape_2027-01-05_14-00.txt  1.0 kB  work in progress: 100 lines changed
          delete  cape_2027-01-05_14-05.txt  1.0 kB  same as the next save
          keep    cape_2027-01-05_14-10.txt  1.0 kB  end of a work session: a pause of 2 hours
          delete  cape_2027-01-05_17-00.txt  1.0 kB  work in progress: 2 lines changed
          keep    cape_2027-01-05_17-05.txt  1.1 kB  abandoned direction: 6 lines then given up
          keep    cape_2027-01-05_17-10.txt  1.0 kB  before a large deletion: 50 of 104 lines then lost
          delete  cape_2027-01-05_17-15.txt     0 B  empty
          keep    cape_2027-01-05_17-20.txt   540 B  newest readable save
          leave   cape_2027-01-05_17-25.txt          not readable as text

        Would delete 4 saves (3.1 kB) and keep 4 (3.7 kB). The allowance is 4.0 kB.
        That leaves out 1 save that couldn't be read.

        """,
    }
  })
}

test "moving or respacing lines changes none, and a return is seen across an empty save" {
  with_tool(() => {
    plain = draft(10, 50, "pt")
    save_series("cape", [
      plain,
      plain.lines().reversed().map(line => "  {line}\r\n").join(""),
      plain + draft(0, 6, "ruffle"),
      " \n",
      plain + draft(0, 2, "pleat"),
      "\n".repeat(20),
    ])

    expect run_command("saves -a 600B -n") == CommandResult {
      stdout: """
        cape_*.txt
          delete  cape_2027-01-05_14-00.txt  240 B  work in progress: 40 lines changed
          delete  cape_2027-01-05_14-05.txt  360 B  work in progress: 0 lines changed
          keep    cape_2027-01-05_14-10.txt  294 B  abandoned direction: 6 lines then given up
          delete  cape_2027-01-05_14-15.txt    2 B  empty
          keep    cape_2027-01-05_14-20.txt  256 B  newest readable save
          keep    cape_2027-01-05_14-25.txt   20 B  newest save, but empty

        Would delete 3 saves (602 B) and keep 3 (550 B). The allowance is 600 B.

        """,
    }
  })
}

test "a pause as long as --pause ends a session, and the shortest pauses go first" {
  with_tool(() => {
    for at, time in ["14-00", "14-09", "14-19", "15-04"] { save(time, draft(10, 30 + at, "pt")) }
    write_file("saves/cape_2027-01-08_15-04.txt", draft(10, 34, "pt"))
    expect run_command("saves -a 0.5KiB -n --pause 10m") == CommandResult {
      stdout: """
        cape_*.txt
          delete  cape_2027-01-05_14-00.txt  120 B  work in progress: 20 lines changed
          delete  cape_2027-01-05_14-09.txt  126 B  end of a work session: a pause of 10 minutes
          keep    cape_2027-01-05_14-19.txt  132 B  end of a work session: a pause of 45 minutes
          keep    cape_2027-01-05_15-04.txt  138 B  end of a work session: a pause of 3 days
          keep    cape_2027-01-08_15-04.txt  144 B  newest readable save

        Would delete 2 saves (246 B) and keep 3 (414 B). The allowance is 512 B.

        """,
    }
  })
}

test "each survivor is labeled with its reason" {
  with_tool(() => {
    work_a_day()
    _ = run_command("saves -a 4K")
    expect read_file("saves/thinsaves-labels.txt") == """
      Why each save was kept. thinsaves rewrites this file each time it runs.
      If you move the saves, take thinsaves.ledger with them.

      cape_*.txt
        keep   cape_2027-01-05_14-10.txt  1.0 kB  end of a work session: a pause of 2 hours
        keep   cape_2027-01-05_17-05.txt  1.1 kB  abandoned direction: 6 lines then given up
        keep   cape_2027-01-05_17-10.txt  1.0 kB  before a large deletion: 50 of 104 lines then lost
        keep   cape_2027-01-05_17-20.txt   540 B  newest readable save
        leave  cape_2027-01-05_17-25.txt          not readable as text


      """
  })
}

test "each piece's saves are labeled under its own title" {
  with_tool(() => {
    save("14-00", "a")
    save("14-45", "a\nb")
    write_file("saves/cape_2027-01-09_09-00.txt", "a\nb\nc")
    write_file("saves/hood.autosave1", "a")
    write_file("saves/hood.autosave2", "")
    expect run_command("saves -a 1M").exit_code == 0
    expect read_file("saves/thinsaves-labels.txt") == """
      Why each save was kept. thinsaves rewrites this file each time it runs.
      If you move the saves, take thinsaves.ledger with them.

      cape_*.txt
        keep  cape_2027-01-05_14-00.txt  1 B  end of a work session: a pause of 45 minutes
        keep  cape_2027-01-05_14-45.txt  3 B  end of a work session: a pause of 3 days
        keep  cape_2027-01-09_09-00.txt  5 B  newest readable save

      hood.autosave#
        keep  hood.autosave1  1 B  newest readable save
        keep  hood.autosave2  0 B  newest save, but empty


      """
  })
}

test "a label groups the digits of both its counts" {
  with_tool(() => {
    save_series("cape", [1200, 11].map(count => draft(0, count, "")))
    save_series("hood", [2000, 1600, 1260, 1000].map(count => draft(0, count, "")))
    expect run_command("saves -a 0B -n --large-deletion 2000 --keep-last 1000") == CommandResult {
      exit_code: 1,
      stdout: """
        cape_*.txt
          keep  cape_2027-01-05_14-00.txt  4.9 kB  before a large deletion: 1,189 of 1,200 lines then lost
          keep  cape_2027-01-05_14-05.txt    23 B  newest readable save

        hood_*.txt
          keep  hood_2027-01-05_14-00.txt  8.9 kB  before a gradual deletion: 1,000 of 2,000 lines then lost
          keep  hood_2027-01-05_14-05.txt  6.9 kB  before a large deletion: 1.4 kB of 5.3 kB then lost
          keep  hood_2027-01-05_14-10.txt  5.2 kB  before a large deletion: 1.0 kB of 3.9 kB then lost
          keep  hood_2027-01-05_14-15.txt  3.9 kB  newest readable save

        Would delete 0 saves (0 B) and keep 6 (29.8 kB). The allowance is 0 B.
        The saves that always stay exceed the allowance by 29.8 kB.

        """,
    }
  })
}

test "the totals are grouped too" {
  with_tool(() => {
    main_host().edit_disk(disk => {
      for number in 0..2000 { disk.files["saves/cape.autosave{number}"] = ['a'] }
    })

    expect run_command("saves -a 1K -n").stdout.ends_with(
      "Would delete 1,000 saves (1.0 kB) and keep 1,000 (1.0 kB). The allowance is 1.0 kB.\n"
    )
  })
}
