// Runs on the ledgers that older versions wrote, which are in golden/, from the oldest on.
import server/scenarios { run_command, write_file }
import ../main { with_tool }
import ../samples { draft }
import ./folder { cape, kept_in, outline, save }

with scenarios

// The first version wrote this as it thinned "a", "a\nb", "a" and "a\nc" down to two saves.
const first_ledger: [u8] = embed "golden/first.ledger"

test "a ledger from the first version still protects saves, and shows up returns" {
  with_tool(() => {
    write_file("saves/thinsaves.ledger", first_ledger)
    write_file("saves/c.autosave2", "a\nb")
    write_file("saves/c.autosave4", "a\nc")
    write_file("saves/c.autosave5", "a")
    expect kept_in(run_command("saves -a 0B")) == [
      "keep c.autosave2 3 B abandoned direction: 1 line then given up",
      "keep c.autosave4 3 B abandoned direction: 1 line then given up",
      "keep c.autosave5 1 B newest readable save",
    ]
  })
}

// A version that only counted lines wrote this, as it deleted a save of "M" from between these two.
const no_sizes_ledger: [u8] = embed "golden/no_sizes.ledger"

test "a gap from before sizes were noted doesn't hide a large drop" {
  with_tool(() => {
    write_file("saves/thinsaves.ledger", no_sizes_ledger)
    outline("cape_2027-01-05_13-00", "M".repeat(5000))
    outline("cape_2027-01-05_14-10", "L")
    for _ in 0..2 {
      expect run_command("saves -a 0B").stdout.contains("5.0 kB of 5.0 kB then lost")
    }
  })
}

// A version that took counters and milliseconds for part of a piece's name wrote this. It deleted a
// first save of the cape, the cuff and the hood, each with the points from 100 to 200.
const split_ledger: [u8] = embed "golden/split.ledger"

fn restore_split_pieces() {
  write_file("saves/thinsaves.ledger", split_ledger)
  write_file("saves/cape_2027-01-05_14-00.autosave2", draft(100, 200) + draft(300, 330))
  write_file("saves/cape_2027-01-05_15-00.autosave1", draft(100, 200) + draft(315, 330))
  write_file("saves/cape_2027-01-05_15-00.autosave2", draft(100, 200) + draft(328, 340))
  write_file("saves/cuff_2027-01-05_14-05.137.txt", draft(100, 205))
  write_file("saves/hood_2027-01-05T14-05-00.000Z.txt", draft(100, 205))
  write_file("saves/yoke_2027-01-05T14-00-00.137Z.txt", draft(100, 200))
  write_file("saves/yoke_2027-01-05T14-05-00.900Z.txt", draft(100, 201))
  write_file("saves/yoke_2027-01-05T14-10-00.020Z.txt", draft(100, 202))
}

test "a ledger whose pieces were split still protects its saves, and the rest are ranked afresh" {
  with_tool(() => {
    restore_split_pieces()
    for _ in 0..2 {
      kept = kept_in(run_command("saves -a 1M"))
      expect kept[0].ends_with(
        "autosave2 1.3 kB before a large deletion: 28 of 130 lines then lost"
      )
      expect kept.any(row => row.ends_with("900Z.txt 1.0 kB work in progress: 1 line changed"))
    }
  })
}

test "a ledger whose pieces were split still shows a return to a deleted save" {
  with_tool(() => {
    restore_split_pieces()
    (abandoned, next) = each(
      ("cape_2027-01-05_15-00.autosave2", "cape_2027-01-05_15-00.autosave3"),
      ("cuff_2027-01-05_14-05.137.txt", "cuff_2027-01-05_14-10.137.txt"),
      ("hood_2027-01-05T14-05-00.000Z.txt", "hood_2027-01-05T14-10-00.000Z.txt"),
    )

    write_file("saves/{next}", draft(100, 200) + each("", "hem"))
    expect kept_in(run_command("saves -a 0B"))
      .any(row => row.contains(abandoned) and row.contains("abandoned direction"))
  })
}

// A version that followed no declines wrote this, as it deleted saves of 14, 12 and 11 lines from
// between these two.
const no_declines_ledger: [u8] = embed "golden/no_declines.ledger"

test "across a gap from before declines were followed, they're measured on the saves that are left" {
  with_tool(() => {
    write_file("saves/thinsaves.ledger", no_declines_ledger)
    save("13-00", draft(0, 16, "pt"))
    save("14-20", draft(5, 16, "pt", hems: 1))
    for _ in 0..2 {
      expect kept_in(run_command("saves -a 0B"))[0]
        == "keep {cape("13-00")} 86 B before a gradual deletion: 4 of 16 lines then lost"
    }
  })
}

// A version that misread these names wrote this. It took the stays for one piece, and the cape for
// two. It deleted the dress's saves between these, the cape's 14-00 and the stays' 14-05.
const misread_ledger: [u8] = embed "golden/misread.ledger"

fn stays(time: Str) -> Text { "2027-01-05-{time}-18th-century-stays.txt" }

fn dress(time: Str) -> Text { "autosave_1920s-dress_2027-01-05_{time}.txt" }

fn restore_misread_pieces() {
  write_file("saves/thinsaves.ledger", misread_ledger)
  write_file("saves/2027-01-05-13-00-19th-century-stays.txt", draft(50, 60))
  write_file("saves/{stays("14-00")}", draft(0, 40))
  write_file("saves/{stays("14-10")}", draft(4, 40))
  write_file("saves/{dress("14-00")}", draft(0, 40))
  write_file("saves/{dress("14-20")}", draft(10, 48))
  write_file("saves/{dress("14-30")}", draft(10, 52))
  write_file("saves/cape_2027-01-05T14-05-00-139Z.txt", draft(0, 30))
  write_file("saves/cape_2027-01-05T14-10-00-139Z.txt", draft(10, 30))
}

test "a ledger from when names were misread still protects its saves" {
  with_tool(() => {
    restore_misread_pieces()
    for _ in 0..2 {
      expect kept_in(run_command("saves -a 0B")) == [
        "keep 2027-01-05-13-00-19th-century-stays.txt 90 B newest readable save",
        "keep {stays("14-00")} 350 B undecided: the piece has shrunk since this save",
        "keep {stays("14-10")} 318 B newest readable save",
        "keep {dress("14-00")} 350 B before a gradual deletion: 10 of 40 lines then lost",
        "keep {dress("14-20")} 342 B abandoned direction: 2 lines then given up",
        "keep {dress("14-30")} 378 B newest readable save",
        "keep cape_2027-01-05T14-05-00-139Z.txt 260 B before a large deletion: 10 of 30 lines then lost",
        "keep cape_2027-01-05T14-10-00-139Z.txt 180 B newest readable save",
      ]
    }
  })
}

test "a ledger from when names were misread still shows a return to a deleted save" {
  with_tool(() => {
    restore_misread_pieces()
    (abandoned, next, text) = each(
      (stays("14-10"), stays("14-15"), draft(2, 40)),
      (dress("14-30"), dress("14-35"), draft(10, 46)),
      (
        Text("cape_2027-01-05T14-10-00-139Z.txt"),
        Text("cape_2027-01-05T14-15-00-900Z.txt"),
        draft(0, 20),
      ),
    )

    write_file("saves/{next}", text)
    expect kept_in(run_command("saves -a 0B"))
      .any(row => row.contains(abandoned) and row.contains("abandoned direction"))
  })
}

test "a save that the ledger protected stays, though the next of its true piece is the same" {
  with_tool(() => {
    restore_misread_pieces()
    write_file("saves/cape_2027-01-05T14-06-00-412Z.txt", draft(0, 30))
    for _ in 0..3 {
      expect kept_in(run_command("saves -a 0B")).filter(row => row.contains("cape")) == [
        "keep cape_2027-01-05T14-05-00-139Z.txt 260 B before a large deletion: 10 of 30 lines then lost",
        "keep cape_2027-01-05T14-06-00-412Z.txt 260 B before a large deletion: 10 of 30 lines then lost",
        "keep cape_2027-01-05T14-10-00-139Z.txt 180 B newest readable save",
      ]
    }
  })
}
