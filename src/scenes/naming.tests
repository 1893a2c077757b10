// Which files a run takes for saves, and of which pieces. names.tests tries many more names.
import server/scenarios { CommandResult, read_file, run_command, write_file }
import ../main { with_tool }
import ../samples { draft }
import ./folder { disk_files, save_series }

with scenarios

test "a folder with no saves is left as it is" {
  with_tool(() => {
    names = [
      "panel-1.txt", "panel-2.txt", "cape_20270105-1400hem.txt", "cape_20270105-1405hem.txt",
      "old/cape_2027-01-05_14-00.txt",
    ]
    for name in names { write_file("saves/{name}", "hem\n") }
    before = disk_files()
    expect run_command("saves -a 0B")
      == CommandResult { stdout: "No saves were found. --help says how they have to be named.\n" }

    expect disk_files() == before
  })
}

test "with --numbered, any name with a number and no time is a save, in the order of its value" {
  with_tool(() => {
    for (number, end) in [(8, 30), (9, 34), (10, 30)] {
      write_file("saves/cape.{number}.txt", draft(10, end, "pt"))
    }

    write_file("saves/cape.11.txt", draft(10, 30, "pt") + "hem\n")
    write_file("saves/fitting_2026-12-01_2026-12-30.txt", "waist 70\n")
    write_file("saves/fitting_2026-12-01_2026-12-31.txt", "waist 70\nhip 92\n")
    expect run_command("saves -a 0B -n --numbered") == CommandResult {
      exit_code: 1,
      stdout: """
        cape.#.txt
          delete  cape.8.txt   120 B  work in progress: 20 lines changed
          keep    cape.9.txt   144 B  abandoned direction: 4 lines then given up
          delete  cape.10.txt  120 B  work in progress: 4 lines changed
          keep    cape.11.txt  124 B  newest readable save

        fitting_2026-12-01_2026-12-#.txt
          delete  fitting_2026-12-01_2026-12-30.txt   9 B  work in progress: 1 line changed
          keep    fitting_2026-12-01_2026-12-31.txt  16 B  newest readable save

        Would delete 3 saves (249 B) and keep 3 (284 B). The allowance is 0 B.
        The saves that always stay exceed the allowance by 284 B.

        """,
    }
  })
}

test "saves with a session's date and a counter are one piece" {
  with_tool(() => {
    collar = draft(0, 4, "collar")
    write_file("saves/cape_2027-01-05_14-00.autosave1", draft(0, 20, "pt"))
    write_file("saves/cape_2027-01-05_14-00.autosave2", draft(0, 20, "pt") + collar)
    write_file("saves/cape_2027-01-05_14-00.autosave3", draft(0, 20, "pt"))
    write_file("saves/cape_2027-01-06_16-00.autosave1", draft(0, 21, "pt"))
    write_file("saves/cape_2027-01-06_16-00.autosave2", draft(0, 22, "pt"))
    expect run_command("saves -a 300B -n") == CommandResult {
      stdout: """
        cape_*.autosave#
          delete  cape_2027-01-05_14-00.autosave1  110 B  work in progress: 20 lines changed
          keep    cape_2027-01-05_14-00.autosave2  146 B  abandoned direction: 4 lines then given up
          delete  cape_2027-01-05_14-00.autosave3  110 B  work in progress: 4 lines changed
          delete  cape_2027-01-06_16-00.autosave1  116 B  work in progress: 1 line changed
          keep    cape_2027-01-06_16-00.autosave2  122 B  newest readable save

        Would delete 3 saves (336 B) and keep 2 (268 B). The allowance is 300 B.

        """,
    }
  })
}

test "a date after the word autosave isn't a counter" {
  with_tool(() => {
    for at, time in ["14-00", "17-00", "17-05"] {
      write_file("saves/cape.autosave_2027-01-05_{time}.txt", draft(0, 3 + at, "pt"))
    }

    expect run_command("saves -a 40B -n") == CommandResult {
      stdout: """
        cape.autosave_*.txt
          keep    cape.autosave_2027-01-05_14-00.txt  15 B  end of a work session: a pause of 3 hours
          delete  cape.autosave_2027-01-05_17-00.txt  20 B  work in progress: 1 line changed
          keep    cape.autosave_2027-01-05_17-05.txt  25 B  newest readable save

        Would delete 1 save (20 B) and keep 2 (40 B). The allowance is 40 B.

        """,
    }
  })
}

test "saves with milliseconds in their stamps are one piece" {
  with_tool(() => {
    write_file("saves/cape_2027-01-05T14-00-00.137Z.txt", draft(0, 8, "pt"))
    write_file("saves/cape_2027-01-05T14-00-00.900Z.txt", draft(0, 3, "pt"))
    write_file("saves/cape_2027-01-05T14-05-00.020Z.txt", draft(0, 3, "pt") + "hem\n")
    write_file("saves/cape_2027-01-05T14-10-00.411Z.txt", draft(0, 3, "pt") + "hem\ndart\n")
    expect run_command("saves -a 70B -n") == CommandResult {
      stdout: """
        cape_*Z.txt
          keep    cape_2027-01-05T14-00-00.137Z.txt  40 B  before a large deletion: 5 of 8 lines then lost
          delete  cape_2027-01-05T14-00-00.900Z.txt  15 B  work in progress: 5 lines changed
          delete  cape_2027-01-05T14-05-00.020Z.txt  19 B  work in progress: 1 line changed
          keep    cape_2027-01-05T14-10-00.411Z.txt  24 B  newest readable save

        Would delete 2 saves (34 B) and keep 2 (64 B). The allowance is 70 B.

        """,
    }
  })
}

test "milliseconds after a hyphen don't split a piece" {
  with_tool(() => {
    cuffs = draft(1, 8, "q")
    write_file("saves/cape_2027-01-05T14-00-00-137Z.txt", draft(1, 41, "p"))
    write_file("saves/cape_2027-01-05T14-05-00-139Z.txt", draft(1, 47, "p"))
    write_file("saves/cape_2027-01-05T14-10-00-412Z.txt", draft(1, 41, "p"))
    write_file("saves/cape_2027-01-05T14-10-00-900Z.txt", draft(1, 41, "p") + "q 1\n")
    write_file("saves/cape_2027-01-05T14-15-00-139Z.txt", draft(1, 41, "p") + cuffs)
    expect run_command("saves -a 500B -n") == CommandResult {
      stdout: """
        cape_*Z.txt
          delete  cape_2027-01-05T14-00-00-137Z.txt  191 B  work in progress: 40 lines changed
          keep    cape_2027-01-05T14-05-00-139Z.txt  221 B  abandoned direction: 6 lines then given up
          delete  cape_2027-01-05T14-10-00-412Z.txt  191 B  work in progress: 6 lines changed
          delete  cape_2027-01-05T14-10-00-900Z.txt  195 B  work in progress: 1 line changed
          keep    cape_2027-01-05T14-15-00-139Z.txt  219 B  newest readable save

        Would delete 3 saves (577 B) and keep 2 (440 B). The allowance is 500 B.

        """,
    }
  })
}

test "a date in a piece's name doesn't cost it its saves" {
  with_tool(() => {
    pieces = ["bodice-8941-06-08", "bodice-8941-10-12", "gown_2027-02-14", "gown_2027-03-20"]
    for at, piece in pieces {
      save_series(piece, [21, 26].map(end => draft(1, end, "p") + "hem {at}\n"))
    }

    expect run_command("saves -a 500B") == CommandResult {
      stdout: """
        bodice-8941-06-08_*.txt
          keep  bodice-8941-06-08_2027-01-05_14-05.txt  122 B  newest readable save

        bodice-8941-10-12_*.txt
          keep  bodice-8941-10-12_2027-01-05_14-05.txt  122 B  newest readable save

        gown_2027-02-14_*.txt
          keep  gown_2027-02-14_2027-01-05_14-05.txt  122 B  newest readable save

        gown_2027-03-20_*.txt
          keep  gown_2027-03-20_2027-01-05_14-05.txt  122 B  newest readable save

        Deleted 4 saves (388 B) and kept 4 (488 B). The allowance is 500 B.

        """,
    }
  })
}

test "pieces whose names begin with different numbers each keep their only save" {
  with_tool(() => {
    write_file("saves/2027-01-05-14-00-18th-century-stays.txt", draft(1, 21, "p"))
    write_file("saves/2027-01-05-14-00-19th-century-stays.txt", draft(1, 22, "p"))
    write_file("saves/autosave_1920s-dress_2027-01-05_14-00.txt", draft(1, 21, "p"))
    write_file("saves/autosave_1950s-dress_2027-01-05_14-05.txt", draft(1, 22, "p"))
    expect run_command("saves -a 0B -n") == CommandResult {
      exit_code: 1,
      stdout: """
        *-18th-century-stays.txt
          keep  2027-01-05-14-00-18th-century-stays.txt  91 B  newest readable save

        *-19th-century-stays.txt
          keep  2027-01-05-14-00-19th-century-stays.txt  96 B  newest readable save

        autosave_1920s-dress_*.txt
          keep  autosave_1920s-dress_2027-01-05_14-00.txt  91 B  newest readable save

        autosave_1950s-dress_*.txt
          keep  autosave_1950s-dress_2027-01-05_14-05.txt  96 B  newest readable save

        Would delete 0 saves (0 B) and keep 4 (374 B). The allowance is 0 B.
        The saves that always stay exceed the allowance by 374 B.

        """,
    }
  })
}

test "saves are found though a number follows their minutes" {
  with_tool(() => {
    for at, piece in ["10-gore-skirt", "1920s-dress", "70s-dress", "8941-bodice"] {
      for time in ["14-00", "14-05"] {
        write_file("saves/2027-01-05-{time}-{piece}.txt", draft(1, 21 + at, "p"))
      }
    }

    expect run_command("saves -a 400B -n") == CommandResult {
      stdout: """
        *-gore-skirt.txt
          delete  2027-01-05-14-00-10-gore-skirt.txt  91 B  same as the next save
          keep    2027-01-05-14-05-10-gore-skirt.txt  91 B  newest readable save

        *-1920s-dress.txt
          delete  2027-01-05-14-00-1920s-dress.txt  96 B  same as the next save
          keep    2027-01-05-14-05-1920s-dress.txt  96 B  newest readable save

        *-70s-dress.txt
          delete  2027-01-05-14-00-70s-dress.txt  101 B  same as the next save
          keep    2027-01-05-14-05-70s-dress.txt  101 B  newest readable save

        *-8941-bodice.txt
          delete  2027-01-05-14-00-8941-bodice.txt  106 B  same as the next save
          keep    2027-01-05-14-05-8941-bodice.txt  106 B  newest readable save

        Would delete 4 saves (394 B) and keep 4 (394 B). The allowance is 400 B.

        """,
    }
  })
}

test "a file with no time, or with two, is left alone and takes none of the allowance" {
  with_tool(() => {
    others = [
      ("fitting_2026-12-01_2026-12-31.txt", "waist 70\nhip 92\n"),
      ("fitting_2026-12-15_2026-12-31.txt", "waist 70\nhip 93\n"),
      ("cape_2027-01-04_14-00_2027-01-05_10-00.txt", draft(1, 21, "p")),
      ("cape_2027-01-04_15-00_2027-01-05_10-00.txt", draft(1, 21, "p")),
    ]

    for (name, text) in others { write_file("saves/{name}", text) }
    for minute in 0..3 {
      write_file("saves/gown_2027-02-14_2027-01-05_14-0{minute}.txt", draft(1, 21, "p"))
    }

    expect run_command("saves -a 100B -n") == CommandResult {
      stdout: """
        gown_2027-02-14_*.txt
          delete  gown_2027-02-14_2027-01-05_14-00.txt  91 B  same as the next save
          delete  gown_2027-02-14_2027-01-05_14-01.txt  91 B  same as the next save
          keep    gown_2027-02-14_2027-01-05_14-02.txt  91 B  newest readable save

        Would delete 2 saves (182 B) and keep 1 (91 B). The allowance is 100 B.

        """,
    }

    expect run_command("saves -a 0B").exit_code == 1
    for (name, text) in others { expect read_file("saves/{name}") == text }
  })
}

test "files with a 12-hour time, or with the year last, are left alone" {
  with_tool(() => {
    names = [
      "cape_2027-01-05_11-50_AM",
      "cape_2027-01-05_11-55_AM",
      "cape_2027-01-05_12-50-00pm",
      "cape_2027-01-05_01-05 PM",
      "hood.autosave-05-01-2027_14-00",
      "hood.autosave-06-01-2027_14-00",
      "yoke_2027-01-04_14-00_2027-01-05_10-00",
      "cuff_2027-01-05_14-00_amber",
      "cuff_2027-01-05_14-05_amber",
    ]

    for name in names { write_file("saves/{name}.txt", draft(1, 21, "p")) }
    expect run_command("saves -a 100B -n --numbered") == CommandResult {
      stdout: """
        cuff_*_amber.txt
          delete  cuff_2027-01-05_14-00_amber.txt  91 B  same as the next save
          keep    cuff_2027-01-05_14-05_amber.txt  91 B  newest readable save

        Would delete 1 save (91 B) and keep 1 (91 B). The allowance is 100 B.

        """,
    }
  })
}
