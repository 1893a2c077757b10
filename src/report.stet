// Words what became of each save, and why.
import printf
import unicode
import ./history { Save }
import ./names { Piece }
import ./plan { Plan }
import ./ranking { Ranked, Reason }
import ./survey { Obstacle, Survey }
import ./sweep { Reprieve, Swept }

fn size_text(bytes: Int) -> Text { printf.format_size(bytes, :decimal) }

fn saves_text(count: Int) -> Text { count.with_noun("save", "saves") }

fn lines_text(count: Int) -> Text { count.with_noun("line", "lines") }

fn pause_text(pause: Duration) -> Text {
  seconds = pause.seconds()
  if pause >= 48h { return (seconds / 86_400).with_noun("day") }
  if pause >= 2h { return "{seconds / 3600} hours" }
  if pause >= 2m { return "{seconds / 60} minutes" }
  seconds.with_noun("second", "seconds")
}

fn label(reason: Reason) -> Text {
  match reason {
    :newest => "newest readable save"
    :newest_but_empty => "newest save, but empty"
    :last_written => "most recently written, though its name isn't the newest"
    :awaits_unread => "undecided: it depends on a save that can't be read yet"
    :out_of_order => "undecided: the numbers are out of order"
    :abandoned(0) => "abandoned direction: the work then went back to an earlier state"
    :abandoned(lost) => "abandoned direction: {lines_text(lost)} then given up"
    :before_large_deletion(lost, count) =>
      "before a large deletion: {lost.with_commas()} of {lines_text(count)} then lost"
    :before_large_drop(lost, size) =>
      "before a large deletion: {size_text(lost)} of {size_text(size)} then lost"
    :before_gradual_deletion(lost, count) =>
      "before a gradual deletion: {lost.with_commas()} of {lines_text(count)} then lost"
    :before_gradual_drop(lost, size) =>
      "before a gradual deletion: {size_text(lost)} of {size_text(size)} then lost"
    :shrinking => "undecided: the piece has shrunk since this save"
    :recent(count) => "one of the last {count.with_commas()} saves"
    :session_end(pause) => "end of a work session: a pause of {pause_text(pause)}"
    :progress(lines) => "work in progress: {lines_text(lines)} changed"
    :repeat => "same as the next save"
    :empty => "empty"
  }
}

fn obstacle_text(obstacle: Obstacle) -> Text {
  match obstacle {
    :not_text => "not readable as text"
    :being_written => "still being written"
    :may_be_open => "may still be open for writing"
    :denied => "no permission to read it"
    :gone => "removed while the cleaner was running"
  }
}

fn reprieve_text(reprieve: Reprieve) -> Text {
  match reprieve {
    :changed => "changed while the cleaner was running"
    :gone => obstacle_text(:gone)
    :failed(reason) => "couldn't be deleted ({reason})"
  }
}

// What a run did, or would do.
pub type Outcome {
  pub readonly surveys: List<Survey>,
  pub readonly plan: Plan,
  pub swept: Swept?,  // none until the plan has been carried out
}
  claim is_planned(@surveys, @plan)

// Whether the plan has each save that was judged.
spec fn is_planned(surveys: [Survey], plan: Plan) -> Bool {
  every found in surveys {
    every save in found.history.saves() { plan.has(save) }
  }
}

pub fn Outcome.new(take surveys: List<Survey>, take plan: Plan) -> Outcome {
  proved require is_planned(surveys, plan)

  Outcome { surveys, plan, swept: none }
}

fn Outcome.reprieve_for(self, save: Save) -> Reprieve? { (try @swept).reprieves.get(save.name) }

// How many doomed saves are still there.
fn Outcome.undeleted_count(self) -> Size {
  swept = @swept else return 0
  swept.reprieves.count((_, reprieve) => reprieve is not :gone)
}

// What becomes of a save that's still there, and why.
type Fate =
  | keep(Ranked)
  | delete(Ranked)
  | reprieved(Save, Reprieve)
  | set_aside(name: Text, Obstacle)

spec fn Fate.name(self) -> Text {
  match self {
    :keep(ranked) | :delete(ranked) => ranked.save.name
    :reprieved(save, _) => save.name
    :set_aside(name, _) => name
  }
}

// Whether the row has this save's name, and beside it a reason.
spec fn is_row_for(name: Text, row: [Text]) -> Bool {
  row.size == 5 and row[2] == name and not row[4].is_empty()
}

fn Fate.row(self) -> List<Text> {
  claim is_row_for(@name(), result)
  claim if self is :keep(ranked) { result[1] == "keep" and result[4] == label(ranked.reason) }

  match self {
    :keep(ranked) => row("keep", ranked.save, label(ranked.reason))
    :delete(ranked) => row("delete", ranked.save, label(ranked.reason))
    :reprieved(save, reprieve) => row("leave", save, reprieve_text(reprieve))
    :set_aside(name, obstacle) => ["", "leave", name, "", obstacle_text(obstacle)]
  }
}

fn row(verb: Str, save: Save, reason: Str) -> List<Text> {
  ["", verb, save.name, size_text(save.size), reason]
}

spec fn Outcome.has_deleted(self, name: Text) -> Bool {
  @plan.dooms(name) and @swept is some(swept) and not swept.reprieves.has(name)
}

// Returns the fates of the saves that were judged, by name.
fn Outcome.judged_fates(self) -> Map<Text, Fate> {
  claim every kept in @plan.kept { result.get(kept.save.name) == :keep(kept) }
  claim every doomed in @plan.doomed {
    result.has(doomed.save.name) or @has_deleted(doomed.save.name)
  }

  claim every name, fate in result { fate.name() == name }

  var fates = Map<Text, Fate>()
  for ranked in @plan.doomed {
    if @swept is none {
      fates[ranked.save.name] = :delete(ranked)
    } else if @reprieve_for(ranked.save) is some(reprieve) {
      fates[ranked.save.name] = :reprieved(ranked.save, reprieve)
    }
  }

  proof @plan.kept_names_differ()
  for ranked in @plan.kept { fates[ranked.save.name] = :keep(ranked) }
  fates
}

// Returns each piece's fates, from its first save to its last.
fn Outcome.fates(self) -> List<List<Fate>> {
  claim result.size == @surveys.size

  // Each save that hasn't been deleted has one, and a kept save's is the reason that it was ranked
  // by.
  claim every at, found in @surveys {
    every name in found.names {
      @has_deleted(name) or any fate in result[at] { fate.name() == name }
    }
  }

  claim every at, found in @surveys {
    every kept in @plan.kept {
      if found.names.has(kept.save.name) and not found.unreadable.has(kept.save.name) {
        result[at].has(:keep(kept))
      }
    }
  }

  judged = @judged_fates()
  prove every found in @surveys {
    every name in found.names {
      found.unreadable.has(name) or any save in found.history.saves() { save.name == name }
    }
  }

  @surveys.map(found => fates_in(found, judged))
}

fn fates_in(found: Survey, judged: Map<Text, Fate>) -> List<Fate> {
  claim every name in found.names {
    if found.unreadable.get(name) is some(obstacle) {
      result.has(:set_aside(name, obstacle))
    } else if judged.get(name) is some(fate) {
      result.has(fate)
    }
  }

  found.names.filter_map(name => {
    if found.unreadable.get(name) is some(obstacle) {
      Fate.set_aside(name, obstacle)
    } else {
      judged.get(name)
    }
  })
}

// Whether the text has a table with a row for this save.
spec fn is_listed(name: Text, text: Str) -> Bool {
  any unicode.format_table(rows, _) returned lines {
    text.contains(lines) and any row in rows { is_row_for(name, row) }
  }
}

// Whether the text gives a reason for each save that hasn't been deleted.
pub spec fn Outcome.is_explained_in(self, text: Str) -> Bool {
  every found in @surveys {
    every name in found.names { @has_deleted(name) or is_listed(name, text) }
  }
}

// Lists each piece's survivors from first to last, and the doomed saves until they're deleted.
pub fn Outcome.listing(self) -> Text {
  claim @is_explained_in(result)

  var text = ""
  for at, fates in @fates() {
    invariant every found in @surveys[..at] {
      every name in found.names { @has_deleted(name) or is_listed(name, text) }
    }

    text.add(section(@surveys[at].piece, fates))
  }

  text
}

fn section(piece: Piece, fates: [Fate]) -> Text {
  claim every fate in fates { is_listed(fate.name(), result) }

  rows = fates.map(fate => fate.row())
  formatted = unicode.format_table(rows, [:left, :left, :left, :right])
  text = "{printf.replace_control_chars(piece.title())}\n{formatted}\n"
  prove text.contains(formatted)
  text
}

pub const labels_name = "thinsaves-labels.txt"

// The contents of the file that stays beside the survivors.
pub fn Outcome.labels(self) -> Text {
  claim @is_explained_in(result)

  warning = if @swept is none and not @plan.doomed.is_empty() {
    "The last run hasn't finished, so the saves marked delete may or may not be here.\n"
  } else {
    ""
  }

  "Why each save was kept. thinsaves rewrites this file each time it runs.\n"
    + "If you move the saves, take {sweep.ledger_name} with them.\n{warning}\n"
    + @listing()
}

pub fn Outcome.summary(self) -> Text {
  if @surveys.is_empty() {
    return "No saves were found. --help says how they have to be named.\n"
  }

  deleted = @plan.doomed.filter(ranked => @reprieve_for(ranked.save) is none)
  freed = size_text(deleted.sum(ranked => ranked.save.size))
  (delete, keep) = if @swept is none { ("Would delete", "keep") } else { ("Deleted", "kept") }
  kept = @plan.kept.size.with_commas()
  var text = "{delete} {saves_text(deleted.size)} ({freed}) and {keep} {kept} "
  text.add("({size_text(@plan.kept_size())}). The allowance is {size_text(@plan.allowance)}.\n")

  unreadable = @surveys.sum(found => found.unreadable.size)
  if unreadable > 0 {
    text.add("That leaves out {saves_text(unreadable)} that couldn't be read.\n")
  }

  if @excess() > 0 {
    text.add("The saves that always stay exceed the allowance by {size_text(@excess())}.\n")
  }

  if @undeleted_count() > 0 {
    text.add("Couldn't delete {saves_text(@undeleted_count())}.\n")
  }

  text
}

fn Outcome.excess(self) -> Int { @plan.kept_size() - @plan.allowance }

pub fn Outcome.has_met_goal(self) -> Bool { @excess() <= 0 and @undeleted_count() == 0 }
