// Runs that meet a damaged ledger, a failing disk, a kill or a power cut.
import io
import server/scenarios { CommandResult, main_host, read_file, run_command, write_file }
import ../main { with_tool }
import ../samples { draft }
import ./folder {
  cape, disk_files, kept_in, save, save_series, saved_ledger, survivors, work_a_day,
}

with scenarios

// Whether the labels give a reason for each of the saves that are left.
fn is_each_survivor_labeled() -> Bool {
  labels = read_file("saves/thinsaves-labels.txt") else return false
  survivors().all(time => labels.lines()
    .any(line => { line.contains(cape(time)) and line.words().count() > 4 }))
}

fn has_finished_the_day() -> Bool {
  labels = read_file("saves/thinsaves-labels.txt") else return false
  known = saved_ledger() else return false
  survivors().size == 5 and known.notes.size == 4 and not labels.contains("  delete  ")
}

test "nothing is deleted while the ledger is damaged" {
  with_tool(() => {
    work_a_day()
    write_file("saves/thinsaves.ledger", each("", "not what was written"))
    before = disk_files()
    result = run_command("saves -a 0B")
    expect result is CommandResult { exit_code: 2, stdout: "", .. }
    expect result.stderr.contains("thinsaves.ledger is damaged") and disk_files() == before
  })
}

test "nothing is deleted if the labels can't be saved" {
  with_tool(() => {
    work_a_day()
    write_file("saves/thinsaves-labels.txt/in a folder", "")
    before = disk_files()
    result = run_command("saves -a 0B")
    expect result.exit_code == 2 and result.stderr.contains("thinsaves-labels.txt")
    expect disk_files() == before
  })
}

test "whichever change to the disk fails, a run that has deleted saves says so, and labels the rest" {
  with_tool(() => {
    work_a_day()
    spared = each(0..=40)
    main_host().edit_disk(disk => { disk.failing_changes = [spared] })
    result = run_command("saves -a 4K")
    has_failed = main_host().edit_disk(disk => disk.failing_changes.is_empty())
    if spared == 40 { expect not has_failed }

    // One failure is harmless: a file that's saved again needn't get its old permissions.
    if not has_failed { expect result.exit_code == 0 }
    if result.exit_code == 0 { expect has_finished_the_day() }

    deleted = 9 - survivors().size
    if deleted > 0 {
      expect result.stdout.contains("Deleted {deleted} saves") and is_each_survivor_labeled()
    } else {
      expect result is CommandResult { exit_code: 2, stdout: "", .. }
    }
  })
}

test "a deleted save keeps its label until the deletion is known to be on the disk" {
  with_tool(() => {
    work_a_day()
    spared = each(0..=40)
    main_host().edit_disk(disk => { disk.failing_changes = [spared] })
    result = run_command("saves -a 4K")

    // That's the folder's sync, so a power cut could bring the saves back.
    if result.stderr.contains(`after deleting, couldn't finish: "saves":`) {
      labels = read_file("saves/thinsaves-labels.txt") else panic("they're saved first")
      for time in ["14-00", "14-05", "17-00", "17-15"] { expect labels.contains(cape(time)) }
    }
  })
}

test "whatever fails, no survivor is lost, and the next run finishes the job" {
  with_tool(() => {
    work_a_day()

    // If a fault left a save of no bytes behind, the rest would fit, and it would rightly stay.
    save("17-15", " ".repeat(400))
    expected = kept_in(run_command("saves -n -a 4K"))

    simulate(() => { _ = run_command("saves -a 4K") })
    for time in ["14-10", "17-05", "17-10", "17-20"] { expect survivors().has(time) }
    if survivors().size < 9 { expect is_each_survivor_labeled() }

    again = run_command("saves -a 4K")
    expect again.exit_code == 0 and kept_in(again) == expected
    expect survivors() == ["14-10", "17-05", "17-10", "17-20", "17-25"]
  })
}

test "a power cut after a run can't lose a newest save that its writer never synced" {
  with_tool(() => {
    save("14-00", "a")
    main_host().run_function(() => io.save("saves/{cape("14-05")}", "a\nb", durable: false))
    expect run_command("saves -a 3B").exit_code == 0

    seed = each(0..10)
    main_host().edit_disk(disk => disk.restart(seed))
    expect read_file("saves/{cape("14-05")}") == "a\nb"
  })
}

test "whatever fails in the middle of a decline, its start stays and its depth is right" {
  with_tool(() => {
    save_series("cape", [
      draft(0, 100, "pt"),
      draft(10, 100, "pt"),
      draft(10, 100, "pt", hems: 5),
      draft(25, 100, "pt", hems: 5),
      draft(25, 100, "pt", hems: 7),
    ])
    simulate(() => { _ = run_command("saves -a 0B") })
    save("14-25", draft(32, 100, "pt", hems: 7))
    expect kept_in(run_command("saves -a 0B")) == [
      "keep {cape("14-10")} 570 B before a gradual deletion: 20 of 95 lines then lost",
      "keep {cape("14-25")} 450 B newest readable save",
    ]
  })
}
