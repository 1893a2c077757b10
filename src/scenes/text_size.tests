// Large deletions that only show in the size of the text.
import server/scenarios { CommandResult, run_command }
import ../main { with_tool }
import ./folder { outline }

with scenarios

test "a drop of 1,000 bytes that's a quarter of the text is a large deletion" {
  with_tool(() => {
    for (piece, before, after) in [("cape", 4000, 3000), ("cuff", 1000, 1), ("hood", 4001, 3001)] {
      outline("{piece}_2027-01-05_14-00", "M".repeat(before))
      outline("{piece}_2027-01-05_14-05", "M".repeat(after))
    }

    expect run_command("saves -a 0B -n") == CommandResult {
      exit_code: 1,
      stdout: """
        cape_*.svg
          keep  cape_2027-01-05_14-00.svg  4.0 kB  before a large deletion: 1.0 kB of 4.0 kB then lost
          keep  cape_2027-01-05_14-05.svg  3.0 kB  newest readable save

        cuff_*.svg
          delete  cuff_2027-01-05_14-00.svg  1.0 kB  work in progress: 2 lines changed
          keep    cuff_2027-01-05_14-05.svg     2 B  newest readable save

        hood_*.svg
          keep  hood_2027-01-05_14-00.svg  4.0 kB  undecided: the piece has shrunk since this save
          keep  hood_2027-01-05_14-05.svg  3.0 kB  newest readable save

        Would delete 1 save (1.0 kB) and keep 5 (14.0 kB). The allowance is 0 B.
        The saves that always stay exceed the allowance by 14.0 kB.

        """,
    }
  })
}

test "losing the space around the lines is no drop in size" {
  with_tool(() => {
    outline("cape_2027-01-05_14-00", " ".repeat(1500) + "<svg>\n\n\n</svg>")
    outline("cape_2027-01-05_14-05", "<svg>\n</svg>")
    expect run_command("saves -a 100B -n") == CommandResult {
      stdout: """
        cape_*.svg
          delete  cape_2027-01-05_14-00.svg  1.5 kB  work in progress: 2 lines changed
          keep    cape_2027-01-05_14-05.svg    13 B  newest readable save

        Would delete 1 save (1.5 kB) and keep 1 (13 B). The allowance is 100 B.

        """,
    }
  })
}

test "the save before a large drop in size stays once the small one is gone" {
  with_tool(() => {
    outline("cape_2027-01-05_14-00", "<svg>\n{"M".repeat(1189)}\n</svg>")
    outline("cape_2027-01-05_14-05", "<svg>\n{"M".repeat(89)}\n</svg>")
    outline("cape_2027-01-05_14-10", "<svg>\n{"L".repeat(1189)}\n</svg>")
    listing = """
      cape_*.svg
        keep  cape_2027-01-05_14-00.svg  1.2 kB  before a large deletion: 1.1 kB of 1.2 kB then lost
        keep  cape_2027-01-05_14-10.svg  1.2 kB  newest readable save

      """

    expect run_command("saves -a 2450B") == CommandResult {
      stdout: "{listing}\nDeleted 1 save (103 B) and kept 2 (2.4 kB). The allowance is 2.5 kB.\n",
    }

    expect run_command("saves -a 0B") == CommandResult {
      exit_code: 1,
      stdout: "{listing}\nDeleted 0 saves (0 B) and kept 2 (2.4 kB). The allowance is 0 B.\n"
        + "The saves that always stay exceed the allowance by 2.4 kB.\n",
    }
  })
}
