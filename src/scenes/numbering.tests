// Numbered saves that are out of order, or are given other numbers.
import io
import server/scenarios { main_host, run_command, write_file }
import ../main { with_tool }
import ../model
import ../samples { draft }
import ./folder { autosave, kept_in, read_numbered, save_written_at, survivors }

with scenarios

// The save keeps its time.
fn renumber(from: Int, to: Int) {
  main_host().run_function(() => io.rename("saves/cape.autosave{from}", "saves/cape.autosave{to}"))
}

test "saves whose numbers are out of order all stay, until they're renumbered" {
  with_tool(() => {
    autosave(2, draft(100, 200))
    autosave(1, draft(100, 210))
    autosave(3, draft(100, 110))
    held = run_command("saves -a 0B")
    expect held.exit_code == 1
    expect kept_in(held) == [
      "keep cape.autosave1 1.1 kB undecided: the numbers are out of order",
      "keep cape.autosave2 1.0 kB undecided: the numbers are out of order",
      "keep cape.autosave3 100 B undecided: the numbers are out of order",
    ]

    renumber(3, 4)
    renumber(1, 3)
    expect kept_in(run_command("saves -a 0B")) == [
      "keep cape.autosave3 1.1 kB before a large deletion: 100 of 110 lines then lost",
      "keep cape.autosave4 100 B newest readable save",
    ]

    expect read_numbered(2) is none
  })
}

test "the order stands if a save is 60 seconds late, but not if it's 61" {
  with_tool(() => {
    late = each(60, 61)
    save_written_at(late, "cape.autosave1", "a")
    save_written_at(late, "cape.autosave2", "a\nb")
    save_written_at(0, "cape.autosave3", "a\nb\nc")
    expect run_command("saves -a 0B").exit_code == 1
    expect survivors("*")
      == if late == 60 {
        ["cape.autosave2", "cape.autosave3"]
      } else {
        ["cape.autosave1", "cape.autosave2", "cape.autosave3"]
      }
  })
}

test "a late save needn't be a neighbor, or differ from the next" {
  with_tool(() => {
    save_written_at(80, "cape.1.txt", "a")
    save_written_at(40, "cape.2.txt", "a")
    save_written_at(0, "cape.3.txt", "a\nb")
    expect run_command("saves -a 0B --numbered").stdout.count("out of order") == 3
  })
}

test "a session's saves go by when they were written, and can be out of order" {
  with_tool(() => {
    save_written_at(0, "cape.autosave9_2027-01-05_14-00", "a")
    save_written_at(3000, "cape.autosave10_2027-01-05_14-00", "a\nb")
    save_written_at(3300, "cape.autosave1_2027-01-06_14-00", "a\nb\nc")
    expect kept_in(run_command("saves -a 1M")) == [
      "keep cape.autosave9_2027-01-05_14-00 1 B end of a work session: a pause of 50 minutes",
      "keep cape.autosave10_2027-01-05_14-00 3 B work in progress: 1 line changed",
      "keep cape.autosave1_2027-01-06_14-00 5 B newest readable save",
    ]

    save_written_at(3600, "cape.autosave11_2027-01-05_14-00", "d")
    expect run_command("saves -a 0B").stdout.count("out of order") == 4
  })
}

test "numbers that are out of order hold up neither empty saves nor other pieces" {
  with_tool(() => {
    save_written_at(900, "cape.autosave1", "a")
    save_written_at(0, "cape.autosave2", " ")
    save_written_at(300, "cape.autosave3", "a\nb")

    // Only the times of real, numbered saves count.
    save_written_at(600, "hood.autosave1", " ")
    save_written_at(0, "hood.autosave2", "a")
    save_written_at(900, "hood.autosave3", "a\nb")
    save_written_at(600, "yoke_2027-01-05_14-00", "a")
    save_written_at(0, "yoke_2027-01-05_14-05", "a\nb")
    save_written_at(900, "yoke_2027-01-05_14-10", "a\nb\nc")

    expect run_command("saves -a 12B").exit_code == 0
    expect survivors("*")
      == ["cape.autosave1", "cape.autosave3", "hood.autosave3", "yoke_2027-01-05_14-10"]
  })
}

test "what was measured before the numbers went out of order still counts afterward" {
  with_tool(() => {
    for at, text in ["a", "a\nb", "a", "a\nc"] { autosave(at + 1, text) }
    expected = kept_in(run_command("saves -a 0B"))
    autosave(1, "a\nc\nd")
    expect run_command("saves -a 0B").stdout.count("out of order") == 3
    main_host().run_function(() => io.remove("saves/cape.autosave1"))
    expect kept_in(run_command("saves -a 0B")) == expected
  })
}

test "however the saves are numbered, those that the model keeps stay, and renumbering frees the rest" (
  events: List<(samples.Edit, samples.Amount)>,
) {
  set_time_limit(120s)
  with_tool(() => {
    var work = samples.Work {}, texts = List<Text>(), numbers = List<Int>()
    write_file("saves/cape.txt", "the pattern itself")
    for at, (change, block) in events {
      texts.push(work.save_after(change))
      numbers.push(block * events.size + at)
      autosave(numbers[at], texts[at])
    }

    real = model.real_saves(texts)
    _ = run_command("saves -a 0B")
    if not real.map(at => numbers[at]).is_sorted() {
      for at in real {
        expect read_numbered(numbers[at]) == texts[at]
        renumber(numbers[at], 100 * events.size + at)
        numbers[at] = 100 * events.size + at
      }

      _ = run_command("saves -a 0B")
    }

    expect real.filter(at => read_numbered(numbers[at]) == texts[at]) == model.must_survive(texts)
  })
}

test "saves that were measured in the wrong order aren't returns to themselves once renumbered" {
  with_tool(() => {
    save_written_at(0, "cape.autosave5", draft(0, 10))
    save_written_at(30, "cape.autosave1", draft(0, 11))
    save_written_at(60, "cape.autosave2", draft(0, 12))
    expect not run_command("saves -a 1M").stdout.contains("out of order")
    save_written_at(90, "cape.autosave3", draft(0, 13))
    expect run_command(each("saves -a 0B", "saves -a 0B -n")).stdout.count("out of order") == 4

    for number in 1..=3 { renumber(number, number + 5) }
    _ = run_command("saves -a 1M")
    _ = run_command("saves -a 0B")
    expect survivors("*") == ["cape.autosave8"]
  })
}

test "a renumbered save is recognized though its repeat had the new number" {
  with_tool(() => {
    for number, text in ["a", "a\nb", "a\nb"] { autosave(number, text) }
    _ = run_command("saves -a 1M")
    for number in reverse 0..3 { renumber(number, number + 1) }
    _ = run_command("saves -a 0B")
    expect survivors("*") == ["cape.autosave3"]
  })
}

test "going back to a save that was removed by hand isn't taken for renumbering it" {
  with_tool(() => {
    autosave(1, "a")
    _ = run_command("saves -a 1M")
    main_host().run_function(() => io.remove("saves/cape.autosave1"))
    autosave(2, "a\nb")
    autosave(3, "a")
    _ = run_command("saves -a 0B")
    expect survivors("*") == ["cape.autosave2", "cape.autosave3"]
  })
}

test "a save with a protected save's name and contents stays, even after renumbering" {
  with_tool(() => {
    for number, text in ["a", "b", "a", "b"] { autosave(number, text) }
    _ = run_command("saves -a 1M")
    for number in reverse 0..4 { renumber(number, number + 2) }
    _ = run_command("saves -a 0B")
    expect survivors("*").size == 4
  })
}

test "renumbering saves that were measured already leaves just those that the model keeps" (
  changes: List<samples.Edit>,
  shift: samples.Amount,
) {
  set_time_limit(120s)
  with_tool(() => {
    var work = samples.Work {}, texts = List<Text>()
    write_file("saves/cape.txt", "the pattern itself")
    for at, change in changes {
      texts.push(work.save_after(change))
      autosave(at, texts[at])
    }

    _ = run_command("saves -a 1G")
    for at in reverse 0..texts.size { renumber(at, at + shift + 1) }
    _ = run_command("saves -a 0B")
    real = model.real_saves(texts)

    // A save that takes the name of a protected one with the same contents is protected too.
    protected = model.landmarks(texts)
    gradual = model.declines_in(texts).filter(decline => decline.is_gradual)
    var expected = Set.of(model.must_survive(texts))
    for at in real {
      if texts.get(at + shift + 1) != texts[at] { continue }
      namesake = model.last_repeat(texts, at + shift + 1)
      if (protected.has(namesake) and namesake != real.last())
          or gradual.any(decline => decline.start == at + shift + 1) {
        expected.add(model.last_repeat(texts, at))
      }
    }

    expect real.filter(at => read_numbered(at + shift + 1) == texts[at]) == expected.keys().sorted()
  })
}
