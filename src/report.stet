// Words what became of each save, and why.
import printf
import unicode
import ./plan { Plan }
import ./ranking { Ranked, Reason }
import ./survey { Obstacle, Survey }

fn size_text(bytes: Int) -> Text { printf.format_size(bytes, :decimal) }

fn saves_text(count: Int) -> Text { count.with_noun("save", "saves") }

fn lines_text(count: Int) -> Text { count.with_noun("line", "lines") }

fn pause_text(pause: Duration) -> Text {
  seconds = pause.seconds()
  if pause >= 48h { return "{seconds / 86_400} days" }
  if pause >= 2h { return "{seconds / 3600} hours" }
  if pause >= 2m { return "{seconds / 60} minutes" }
  seconds.with_noun("second", "seconds")
}

fn label(reason: Reason) -> Text {
  match reason {
    :newest => "newest readable save"
    :newest_but_empty => "newest save, but empty"
    :last_written => "most recently written, though its name isn't the newest"
    :abandoned(0) => "abandoned direction: the work then went back to an earlier state"
    :abandoned(lost) => "abandoned direction: {lines_text(lost)} then given up"
    :before_large_deletion(lost, count) =>
      "before a large deletion: {lost} of {lines_text(count)} then lost"
    :session_end(pause) => "end of a work session: a pause of {pause_text(pause)}"
    :progress(lines) => "work in progress: {lines_text(lines)} changed"
    :repeat => "same as the next save"
    :empty => "empty"
  }
}

pub fn obstacle_text(obstacle: Obstacle) -> Text {
  match obstacle {
    :not_text => "not readable as text"
    :being_written => "still being written"
    :failed(reason) => "couldn't be read ({reason})"
  }
}

fn total_size(saves: [Ranked]) -> Int { saves.sum(ranked => ranked.save.size) }

fn row(verb: Str, ranked: Ranked) -> List<Text> {
  ["", verb, ranked.save.name, size_text(ranked.save.size), label(ranked.reason)]
}

// Lists each piece's saves from first to last, with what's to become of them.
pub fn listing(surveys: [Survey], plan: Plan) -> Text {
  var rows = Map<Text, List<Text>>()
  for ranked in plan.kept { rows[ranked.save.name] = row("keep", ranked) }
  for ranked in plan.doomed { rows[ranked.save.name] = row("delete", ranked) }

  var text = ""
  for found in surveys {
    for name, obstacle in found.unreadable {
      rows[name] = ["", "leave", name, "", obstacle_text(obstacle)]
    }

    listed = found.names.filter_map(name => rows.swap_remove(name))
    text.add("{printf.replace_control_chars(found.piece.title())}\n")
    text.add("{unicode.format_table(listed, [:left, :left, :left, :right])}\n")
  }

  text
}

pub fn summary(plan: Plan, allowance: Int) -> Text {
  "Would delete {saves_text(plan.doomed.size)} ({size_text(total_size(plan.doomed))}) "
    + "and keep {plan.kept.size} ({size_text(total_size(plan.kept))}). "
    + "The allowance is {size_text(allowance)}.\n"
}
