// The option --keep-last, which keeps each piece's last saves.
import server/scenarios { CommandResult, run_command, write_file }
import ../main { with_tool }
import ../model
import ../samples { draft }
import ./folder {
  counted_back, disk_files, labels_in, numbered, read_numbered, run_with_locked, save, save_next,
  save_series, survivors,
}

with scenarios

test "--keep-last refuses anything but a whole number from 1 up" {
  with_tool(() => {
    save_series("cape", [draft(0, 10, "pt"), draft(0, 11, "pt")])
    before = disk_files()
    result = run_command("saves -a 0B --keep-last {each("0", "-1", "1.5", "three", "")}")
    expect result is CommandResult { exit_code: 2, stdout: "", .. }
    expect result.stderr.contains("--keep-last") and disk_files() == before
  })
}

test "other saves go to make room for the last ones" {
  with_tool(() => {
    save_series("cape", [draft(10, 20, "pt"), draft(10, 26, "pt"), draft(10, 30, "pt")])
    for at, time in ["14-00", "14-05", "14-10", "14-15"] {
      write_file("saves/cape_2027-01-06_{time}.txt", draft(10, 34 + at, "pt"))
    }

    expect run_command("saves -a 600B -n --keep-last 3") == CommandResult {
      stdout: """
        cape_*.txt
          delete  cape_2027-01-05_14-00.txt   60 B  work in progress: 10 lines changed
          delete  cape_2027-01-05_14-05.txt   96 B  work in progress: 6 lines changed
          keep    cape_2027-01-05_14-10.txt  120 B  end of a work session: a pause of 23 hours
          delete  cape_2027-01-06_14-00.txt  144 B  work in progress: 4 lines changed
          keep    cape_2027-01-06_14-05.txt  150 B  one of the last 3 saves
          keep    cape_2027-01-06_14-10.txt  156 B  one of the last 3 saves
          keep    cape_2027-01-06_14-15.txt  162 B  newest readable save

        Would delete 3 saves (300 B) and keep 4 (588 B). The allowance is 600 B.

        """,
    }
  })
}

test "each piece keeps its own last saves, or all that it has, and repeats count as one" {
  with_tool(() => {
    save_series("cape", [20, 21, 22, 22, 23, 23].map(end => draft(10, end, "pt")))
    write_file("saves/hood_2027-01-05_14-01.txt", draft(10, 14, "arc"))
    write_file("saves/hood_2027-01-05_15-01.txt", draft(10, 15, "arc"))
    expect run_command("saves -a 0B -n --keep-last 3") == CommandResult {
      exit_code: 1,
      stdout: """
        cape_*.txt
          delete  cape_2027-01-05_14-00.txt  60 B  work in progress: 10 lines changed
          keep    cape_2027-01-05_14-05.txt  66 B  one of the last 3 saves
          delete  cape_2027-01-05_14-10.txt  72 B  same as the next save
          keep    cape_2027-01-05_14-15.txt  72 B  one of the last 3 saves
          delete  cape_2027-01-05_14-20.txt  78 B  same as the next save
          keep    cape_2027-01-05_14-25.txt  78 B  newest readable save

        hood_*.txt
          keep  hood_2027-01-05_14-01.txt  28 B  one of the last 3 saves
          keep  hood_2027-01-05_15-01.txt  35 B  newest readable save

        Would delete 3 saves (210 B) and keep 5 (279 B). The allowance is 0 B.
        The saves that always stay exceed the allowance by 279 B.

        """,
    }
  })
}

test "a save that stays for another reason keeps its label, and is one of the last saves" {
  with_tool(() => {
    save_series("cape", [
      draft(10, 20, "pt"),
      draft(10, 21, "pt"),
      draft(10, 22, "pt"),
      draft(14, 22, "pt"),
      draft(14, 28, "pt"),
      draft(15, 28, "pt"),
      draft(16, 28, "pt"),
    ])
    expect run_command("saves -a 0B -n --keep-last 5") == CommandResult {
      exit_code: 1,
      stdout: """
        cape_*.txt
          delete  cape_2027-01-05_14-00.txt  60 B  work in progress: 10 lines changed
          delete  cape_2027-01-05_14-05.txt  66 B  work in progress: 1 line changed
          keep    cape_2027-01-05_14-10.txt  72 B  before a large deletion: 4 of 12 lines then lost
          keep    cape_2027-01-05_14-15.txt  48 B  one of the last 5 saves
          keep    cape_2027-01-05_14-20.txt  84 B  undecided: the piece has shrunk since this save
          keep    cape_2027-01-05_14-25.txt  78 B  one of the last 5 saves
          keep    cape_2027-01-05_14-30.txt  72 B  newest readable save

        Would delete 2 saves (126 B) and keep 5 (354 B). The allowance is 0 B.
        The saves that always stay exceed the allowance by 354 B.

        """,
    }
  })
}

test "being one of the last saves isn't remembered" {
  with_tool(() => {
    save_series("cape", List.filled_by(5, at => draft(10, 20 + at, "pt")))
    expect run_command("saves -a 250B --keep-last 3") == CommandResult {
      stdout: """
        cape_*.txt
          keep  cape_2027-01-05_14-10.txt  72 B  one of the last 3 saves
          keep  cape_2027-01-05_14-15.txt  78 B  one of the last 3 saves
          keep  cape_2027-01-05_14-20.txt  84 B  newest readable save

        Deleted 2 saves (126 B) and kept 3 (234 B). The allowance is 250 B.

        """,
    }

    save("14-25", draft(10, 25, "pt"))
    save("14-30", draft(10, 26, "pt"))
    expect run_command("saves -a 0B --keep-last 3") == CommandResult {
      exit_code: 1,
      stdout: """
        cape_*.txt
          keep  cape_2027-01-05_14-20.txt  84 B  one of the last 3 saves
          keep  cape_2027-01-05_14-25.txt  90 B  one of the last 3 saves
          keep  cape_2027-01-05_14-30.txt  96 B  newest readable save

        Deleted 2 saves (150 B) and kept 3 (270 B). The allowance is 0 B.
        The saves that always stay exceed the allowance by 270 B.

        """,
    }

    expect run_command("saves -a 0B") == CommandResult {
      exit_code: 1,
      stdout: """
        cape_*.txt
          keep  cape_2027-01-05_14-30.txt  96 B  newest readable save

        Deleted 2 saves (174 B) and kept 1 (96 B). The allowance is 0 B.
        The saves that always stay exceed the allowance by 96 B.

        """,
    }
  })
}

test "a save that can't be read isn't one of the last saves" {
  with_tool(() => {
    save_series("cape", [draft(10, 20, "pt"), draft(10, 21, "pt"), "a\0b", draft(10, 23, "pt")])
    expect run_command("saves -a 0B -n --keep-last 2") == CommandResult {
      exit_code: 1,
      stdout: """
        cape_*.txt
          delete  cape_2027-01-05_14-00.txt  60 B  work in progress: 10 lines changed
          keep    cape_2027-01-05_14-05.txt  66 B  one of the last 2 saves
          leave   cape_2027-01-05_14-10.txt        not readable as text
          keep    cape_2027-01-05_14-15.txt  78 B  newest readable save

        Would delete 1 save (60 B) and keep 2 (144 B). The allowance is 0 B.
        That leaves out 1 save that couldn't be read.
        The saves that always stay exceed the allowance by 144 B.

        """,
    }
  })
}

test "empty saves neither push out the last real ones nor take their room" {
  with_tool(() => {
    save_series("cape", [
      draft(10, 20, "pt"),
      draft(10, 21, "pt"),
      " ".repeat(100),
      draft(10, 22, "pt"),
      "",
      "\n",
    ])
    expect run_command("saves -a 198B --keep-last 2").exit_code == 0
    expect survivors() == ["14-00", "14-05", "14-15", "14-20", "14-25"]
    expect run_command("saves -a 0B --keep-last 2").exit_code == 1
    expect survivors() == ["14-05", "14-15", "14-25"]
  })
}

// The locked save is counted back from the newest.
data KeepingRun { allowance: u8, count: FewSaves, locked: samples.Amount? }
type FewSaves = Int where 1 <= it <= 6

test "from run to run, the model's last saves stay, and the others are ranked as without the option" (
  events: List<(samples.Edit, samples.Edit, KeepingRun?)>,
) {
  set_time_limit(120s)
  with_tool(() => {
    var work = samples.Work {}, texts = List<Text>()
    for (first, second, planned) in events {
      for change in [first, second] { save_next(edit texts, work.save_after(change)) }
      run = planned else continue
      locked_at = run.locked.map(back => counted_back(texts, back))
      readable =
        List.filled_by(texts.size, at => if at == locked_at { none } else { read_numbered(at) })
      last = model.last_saves(readable, run.count)

      locked: List<Text> = if locked_at is some(at) { [numbered(at)] } else { [] }
      var expected = labels_in(run_with_locked(locked, "saves -n -a 1G"))
      protected = labels_in(run_with_locked(locked, "saves -n -a 0B"))
      for at in last {
        expected[at] = protected.get(at) else "one of the last {run.count} saves"
      }

      option = "--keep-last {run.count}"
      expect labels_in(run_with_locked(locked, "saves -n -a 1G {option}")) == expected

      expect run_with_locked(locked, "saves -a {run.allowance}B {option}").exit_code is 0 | 1
      for at in last { expect read_numbered(at) == texts[at] }
    }
  })
}
