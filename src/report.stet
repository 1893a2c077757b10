// Words what became of each save, and why.
import printf
import unicode
import ./history { Save }
import ./plan { Plan }
import ./ranking { Reason }
import ./survey { Obstacle, Survey }
import ./sweep { Reprieve, Swept }

fn size_text(bytes: Int) -> Text { printf.format_size(bytes, :decimal) }

fn saves_text(count: Int) -> Text { count.with_noun("save", "saves") }

fn lines_text(count: Int) -> Text { count.with_noun("line", "lines") }

fn pause_text(pause: Duration) -> Text {
  seconds = pause.seconds()
  if pause >= 48h { return "{seconds / 86_400} days" }
  if pause >= 2h { return "{seconds / 3600} hours" }
  if pause >= 2m { return "{seconds / 60} minutes" }
  seconds.with_noun("second", "seconds")
}

fn label(reason: Reason) -> Text {
  match reason {
    :newest => "newest readable save"
    :newest_but_empty => "newest save, but empty"
    :last_written => "most recently written, though its name isn't the newest"
    :abandoned(0) => "abandoned direction: the work then went back to an earlier state"
    :abandoned(lost) => "abandoned direction: {lines_text(lost)} then given up"
    :before_large_deletion(lost, count) =>
      "before a large deletion: {lost} of {lines_text(count)} then lost"
    :session_end(pause) => "end of a work session: a pause of {pause_text(pause)}"
    :progress(lines) => "work in progress: {lines_text(lines)} changed"
    :repeat => "same as the next save"
    :empty => "empty"
  }
}

fn obstacle_text(obstacle: Obstacle) -> Text {
  match obstacle {
    :not_text => "not readable as text"
    :being_written => "still being written"
    :denied => "no permission to read it"
    :gone => "removed while the cleaner was running"
  }
}

fn reprieve_text(reprieve: Reprieve) -> Text {
  match reprieve {
    :changed => "changed while the cleaner was running"
    :failed(reason) => "couldn't be deleted ({reason})"
  }
}

// What a run did, or would do.
pub data Outcome {
  surveys: List<Survey>,
  plan: Plan,
  swept: Swept? = none,  // none until the plan has been carried out
}

fn Outcome.reprieve_for(self, save: Save) -> Reprieve? { (try @swept).reprieves.get(save.name) }

fn Outcome.reprieve_count(self) -> Size { @swept?.reprieves.size else 0 }

fn row(verb: Str, save: Save, reason: Str) -> List<Text> {
  ["", verb, save.name, size_text(save.size), reason]
}

// Lists each piece's survivors from first to last, and the doomed saves until they're deleted.
pub fn Outcome.listing(self) -> Text {
  var rows = Map<Text, List<Text>>()
  for ranked in @plan.kept {
    rows[ranked.save.name] = row("keep", ranked.save, label(ranked.reason))
  }

  for ranked in @plan.doomed {
    if @swept is none {
      rows[ranked.save.name] = row("delete", ranked.save, label(ranked.reason))
    } else if @reprieve_for(ranked.save) is some(reprieve) {
      rows[ranked.save.name] = row("leave", ranked.save, reprieve_text(reprieve))
    }
  }

  var text = ""
  for found in @surveys {
    for name, obstacle in found.unreadable {
      rows[name] = ["", "leave", name, "", obstacle_text(obstacle)]
    }

    listed = found.names.filter_map(name => rows.swap_remove(name))
    text.add("{printf.replace_control_chars(found.piece.title())}\n")
    text.add("{unicode.format_table(listed, [:left, :left, :left, :right])}\n")
  }

  text
}

pub const labels_name = "thinsaves-labels.txt"

// The contents of the file that stays beside the survivors.
pub fn Outcome.labels(self) -> Text {
  warning = if @swept is none and not @plan.doomed.is_empty() {
    "The last run hasn't finished, so the saves marked delete may or may not be here.\n"
  } else {
    ""
  }

  "Why each save was kept. thinsaves rewrites this file each time it runs.\n"
    + "If you move the saves, take {sweep.ledger_name} with them.\n{warning}\n"
    + @listing()
}

pub fn Outcome.summary(self) -> Text {
  if @surveys.is_empty() {
    return "No saves were found. --help says how they have to be named.\n"
  }

  deleted = @plan.doomed.filter(ranked => @reprieve_for(ranked.save) is none)
  freed = size_text(deleted.sum(ranked => ranked.save.size))
  (delete, keep) = if @swept is none { ("Would delete", "keep") } else { ("Deleted", "kept") }
  var text = "{delete} {saves_text(deleted.size)} ({freed}) and {keep} {@plan.kept.size} "
  text.add("({size_text(@plan.kept_size())}). The allowance is {size_text(@plan.allowance)}.\n")

  unreadable = @surveys.sum(found => found.unreadable.size)
  if unreadable > 0 {
    text.add("That leaves out {saves_text(unreadable)} that couldn't be read.\n")
  }

  if @excess() > 0 {
    text.add("The saves that always stay exceed the allowance by {size_text(@excess())}.\n")
  }

  if @reprieve_count() > 0 {
    text.add("Couldn't delete {saves_text(@reprieve_count())}.\n")
  }

  text
}

fn Outcome.excess(self) -> Int { @plan.kept_size() - @plan.allowance }

pub fn Outcome.has_met_goal(self) -> Bool { @excess() <= 0 and @reprieve_count() == 0 }
