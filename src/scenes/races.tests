// Runs during which another run, or someone else, changes the folder.
import io
import sim
import server/scenarios {
  CommandResult, check_concurrent, main_host, read_file, run_command, write_file,
}
import ../main { with_tool }
import ./folder { cape, work_a_day }

with scenarios

// How a run ended, and what its first save and its labels then held.
data Race { result: CommandResult, first: Text?, labels: Text? }

// Thins two saves down to the second, again and again. During each run, `meddle` is given the path
// of the save from `time`, just before each of the run's file operations in turn.
fn race_for(time: Str, meddle: fn(Str)) -> List<Race> {
  var races = List<Race>()
  loop {
    folder = "race{races.size}"
    write_file("{folder}/{cape("14-00")}", "a")
    write_file("{folder}/{cape("14-05")}", "a\nb")
    (result, meddled) = sim.pause_at_file_operation(
      races.size + 1,
      1m,
      () => run_command("{folder} -a 3B"),
      _ => meddle("{folder}/{cape(time)}"),
    )

    if meddled is none { return races }
    races.push(Race {
      result,
      first: read_file("{folder}/{cape("14-00")}"),
      labels: read_file("{folder}/thinsaves-labels.txt"),
    })
  }
}

const rewritten = "w\nx\ny\nz"

fn rewrite(path: Str) { write_file(path, rewritten) }

fn remove(path: Str) {
  (folder, some(name)) = path.cut('/') else panic("a save is in a folder")
  main_host().run_function(() => io.remove("./{folder}/{name}"))
}

test "two runs at once act as if one ran after the other" {
  with_tool(() => {
    work_a_day()
    second = each("saves -a 3K", "saves -a 3K --dry-run")
    check_concurrent("saves -a 4K", second, reads: ["saves -n -a 1M"], busy: ["another run"])
  })
}

test "a doomed save that's rewritten stays, unless that's in the instant of its unlink" {
  with_tool(() => {
    races = race_for("14-00", rewrite)
    expect races.count(race => race.first != rewritten) == 1
    expect races.any(
      race => race.result.exit_code == 1 and race.result.stdout.contains("changed while")
    )
  })
}

test "nothing is deleted if a survivor has changed since it was judged" {
  with_tool(() => {
    refused = race_for("14-05", rewrite).filter(race => race.result.exit_code == 2)
    expect not refused.is_empty()
    for race in refused {
      expect race.first == "a" and race.result.stderr.contains("14-05.txt changed during the run")
    }
  })
}

const unfinished_labels = """
  Why each save was kept. thinsaves rewrites this file each time it runs.
  If you move the saves, take thinsaves.ledger with them.
  The last run hasn't finished, so the saves marked delete may or may not be here.

  cape_*.txt
    delete  cape_2027-01-05_14-00.txt  1 B  work in progress: 1 line changed
    keep    cape_2027-01-05_14-05.txt  3 B  newest readable save


  """

type Removal = unnoticed | reported | refused | too_late

test "if the newest save is removed before the survivors are checked, the one before it stays" {
  with_tool(() => {
    var removals = List<Removal>()
    for race in race_for("14-05", remove) {
      result = race.result
      if race.first is none {
        removals.push(:too_late)
      } else if result.exit_code == 0 {
        removals.push(if result.stdout.contains("removed while") { :reported } else { :unnoticed })
      } else {
        expect result.exit_code == 2 and result.stderr.contains("nothing was deleted")
        expect race.labels == unfinished_labels
        removals.push(:refused)
      }
    }

    removals.dedup()
    expect removals == [:unnoticed, :reported, :refused, :too_late]
  })
}

test "a doomed save that someone else removes, at whatever moment, isn't reported as a failure" {
  with_tool(() => {
    results = race_for("14-00", remove).map(race => race.result)
    expect results.size >= 10
    for result in results {
      expect result.exit_code == 0 and not result.stdout.contains("Couldn't delete")
      expect not result.stdout.contains("changed while")
    }
  })
}
