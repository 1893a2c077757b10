// thinsaves FOLDER --allowance SIZE
import cli
import io
import settings
import ./harm
import ./plan { Plan }
import ./ranking { Rules }
import ./report { Outcome }
import ./survey
import ./sweep

// Thins the automatic saves in a folder by what changed in them. A save is a text file with a date
// and a time in its name, or the word "autosave" and a number.
//
// When a piece shrinks over several saves, the save before that decline stays while it's going on,
// and for good if it's a gradual deletion: one that's as deep as --gradual-deletion, or takes a
// quarter of the lines (at least 3) or of the text (at least 1,000 bytes). A decline ends when the
// piece is back at its start, or 5 lines (250 bytes) above its lowest.
//
// With --keep-last, each piece's last COUNT saves stay, whatever the allowance. Saves in a row with
// the same contents count as one, and those that are empty or can't be read aren't counted.
data Options {
  folder: cli.File,
  allowance: Allowance,            // the room that the saves may take, such as 500K or 20M
  dry_run: Bool,                   // show what would be deleted, and change nothing
  pause: Pause = 30m,              // this long without a change ends a work session
  large_deletion: LineCount = 20,  // losing this many lines is a large deletion
  // the depth of a gradual deletion, if not --large-deletion's
  gradual_deletion: LineCount?,
  keep_last: SaveCount = 1,  // always keep this many of each piece's last saves
  numbered: Bool,            // also take names such as cape.0017.txt for saves
}

Options is cli.Cli {
  folder as "FOLDER"
  allowance as "-a --allowance SIZE"
  dry_run as "-n --dry-run"
  large_deletion as "--large-deletion LINES"
  gradual_deletion as "--gradual-deletion LINES"
  keep_last as "--keep-last COUNT"
}

type Pause = Duration where it > 0s, "must be longer than 0s"
type LineCount = Int where it >= 1
type SaveCount = Int where it >= 1

data Allowance { bytes: Int }

Allowance is Shown, FromText {
  misfit = "must be a size with a unit, such as 500K or 20M"

  fn text(self) -> Text { "{@bytes}B" }

  // The unit is required, or 20 in place of 20M would delete nearly everything.
  fn read(text: Str) -> Allowance? {
    if not (try text.bytes.last()).is_letter() { return none }
    Allowance { bytes: try settings.SizeBase.decimal.parse_size(text.upper_ascii()) }
  }
}

data AlreadyRunning {}

// The program has no other way to change a file than those that the claims here and in sweep cover.
claim never uses files except [
  files.read,
  io.Folder.open_to_edit,
  io.Folder.lock,
  io.Folder.sync,
  io.Folder.sync_all,
  io.Folder.save,
  io.Folder.remove,
]

claim never uses io.Folder.remove except [sweep.carry_out]

claim never uses io.Folder.save except [sweep.save_ledger, save_labels]
claim never uses sweep.save_ledger except [sweep.carry_out]
claim never uses sweep.carry_out except [thin]

claim before thin(options) {
  last cli.read<Options>(_, _, _, _, _) returned given and identical(given, options)
}

// It writes only its own two files.
claim before io.Folder.save(_, name, _, _, _) {
  name == "thinsaves.ledger" or name == "thinsaves-labels.txt"
}

spec fn rules_in(options: Options) -> Rules {
  Rules {
    pause: options.pause,
    large_deletion: options.large_deletion,
    gradual_deletion: options.gradual_deletion else options.large_deletion,
    keep_last: options.keep_last,
  }
}

// Reading a save may look at the clock too, so the claims need a name for the plan's own time.
fn planning_time() -> Moment {
  claim Clock.now returned result

  Clock.now()
}

// Whether the plan was made from the folder and its ledger, as the options say.
spec fn is_plan_for(options: Options, decided: Plan) -> Bool {
  last sweep.load_ledger returned loaded
    and last survey.of(_, known, allows_bare_number) returned surveys
    and identical(known, loaded)
    and allows_bare_number == options.numbered
    and last planning_time returned now
    and last plan.decide(histories, rules, at, allowance) returned made
    and histories == surveys.map(found => found.history)
    and rules == rules_in(options)
    and at == now
    and allowance == options.allowance.bytes
    and made == decided
}

spec fn is_saved_as_labels(text: Str) -> Bool {
  any io.Folder.save(_, name, contents, _, _) returned _ {
    name == report.labels_name and contents == text.bytes
  }
}

fn thin(options: Options) -> Outcome {
  // It deletes only what that plan dooms, and reports each doomed save that it couldn't delete.
  claim before io.Folder.remove(_, name, _) {
    last plan.decide returned decided and is_plan_for(options, decided) and decided.dooms(name)
  }

  claim if succeeds {
    is_plan_for(options, result.plan)
      and last survey.of returned surveys
      and identical(surveys, result.surveys)
  }

  claim if succeeds and not options.dry_run and not result.surveys.is_empty() {
    result.swept is some(swept) and sweep.is_carried_out(result.plan, swept)
  }

  // What it carries out is that plan, and what it adds to the loaded ledger is that survey.
  claim before sweep.carry_out(_, surveys, decided, known) {
    is_plan_for(options, decided)
      and last survey.of returned found
      and identical(found, surveys)
      and last sweep.load_ledger returned loaded
      and identical(loaded, known)
  }

  // It never deletes a save that must stay, or one that there was room for.
  claim before io.Folder.remove(_, name, _) {
    last survey.of returned surveys
      and last planning_time returned now
      and plan.may_go(name, surveys.map(found => found.history), rules_in(options), now)
      and plan.is_short_of_room(name, surveys.map(found => found.history), options.allowance.bytes)
  }

  // Nor does it delete the newest work, or the last save before a large deletion or a return.
  claim before io.Folder.remove(_, name, _) {
    last sweep.load_ledger returned known
      and last survey.of returned surveys
      and harm.loses_no_work(name, surveys, known, options.large_deletion)
  }

  // Nor the start of a gradual deletion, or of a decline that's going on.
  claim before io.Folder.remove(_, name, _) {
    last sweep.load_ledger returned known
      and last survey.of returned surveys
      and harm.loses_no_start(
        name,
        surveys,
        known,
        options.gradual_deletion else options.large_deletion,
      )
  }

  // Nor one of a piece's last saves.
  claim before io.Folder.remove(_, name, _) {
    last survey.of returned surveys and harm.loses_no_step_back(name, surveys, options.keep_last)
  }

  // Nor any real save of a piece whose numbers are out of order.
  claim before io.Folder.remove(_, name, _) {
    last survey.of returned surveys and harm.trusts_no_wrong_order(name, surveys)
  }

  claim if options.dry_run {
    io.Folder.remove never called and io.Folder.save never called
  }

  // A run that has deleted something goes on to report it.
  claim if fails { io.Folder.remove never called }

  // Nothing is deleted until each save has its label, and a run that finishes leaves them up to
  // date.
  claim before io.Folder.remove(_, _, _) {
    last survey.of returned surveys
      and last plan.decide returned decided
      and last Outcome.labels(planned) returned text
      and identical(planned.surveys, surveys)
      and planned.plan == decided
      and planned.swept is none
      and is_saved_as_labels(text)
  }

  // A save only loses its label once its deletion, by this run or an earlier one, is on the disk.
  claim before save_labels(_, _) {
    io.Folder.sync returned _
      and after io.Folder.remove(_, _, _) returned _ { io.Folder.sync returned _ }
  }

  claim if succeeds and result.swept is some(swept) and swept.error is none {
    last Outcome.labels(labeled) returned text
      and is_saved_as_labels(text)
      and identical(labeled.surveys, result.surveys)
      and labeled.plan == result.plan
      and (result.plan.doomed.is_empty() or identical(labeled.swept, result.swept))
  }

  // Holding the folder open keeps every later call inside it, even if it's moved or replaced.
  path = options.folder.path()
  folder = if options.dry_run { io.Folder.open_to_read(path) } else { io.Folder.open_to_edit(path) }
  _lock = folder.lock(wait: 0s, shared: options.dry_run) catch io.Error { reason: :busy, .. } {
    fail AlreadyRunning {}
  }

  known = sweep.load_ledger(folder)
  surveys = survey.of(folder, known, options.numbered)
  rules = Rules {
    pause: options.pause,
    large_deletion: options.large_deletion,
    gradual_deletion: options.gradual_deletion else options.large_deletion,
    keep_last: options.keep_last,
  }

  allowance = options.allowance.bytes
  now = planning_time()
  decided = plan.decide(surveys.map(found => found.history), rules, now, allowance)
  proof harm.what_may_go_is_uneventful(surveys, known, rules, now)
  proof harm.what_may_go_starts_nothing(surveys, known, rules, now)
  proof harm.what_may_go_is_not_recent(surveys, rules, now)
  proof harm.what_may_go_is_in_sequence(surveys, rules, now)

  var outcome = Outcome.new(surveys, decided)
  if options.dry_run or outcome.surveys.is_empty() { return outcome }

  // The labels go first, so that whatever is left has one, however the run ends. They won't name
  // what an earlier run deleted, so that mustn't come back.
  folder.sync()
  save_labels(folder, outcome)
  outcome.swept = sweep.carry_out(folder, outcome.surveys, outcome.plan, known)
  if not outcome.plan.doomed.is_empty() and outcome.swept?.error is none {
    save_labels(folder, outcome) catch error {
      if edit outcome.swept is some(swept) { swept.error = swept.error else error }
    }
  }

  outcome
}

fn save_labels(folder: io.Folder, outcome: Outcome) {
  claim before io.Folder.save(_, name, _, _, _) { name == report.labels_name }

  folder.save(report.labels_name, outcome.labels())
}

fn main() -> u8 {
  options = cli.read<Options>("thinsaves") catch e { return cli.report(e) }
  outcome = thin(options) catch e {
    return io.report(2, match e {
      io.Error(error) => "thinsaves: {error}"
      AlreadyRunning(_) => "thinsaves: another run is using this folder"
      sweep.Refusal(:damaged_ledger) =>
        "thinsaves: {sweep.ledger_name} is damaged. Restore it, or remove it and try a --dry-run"
      sweep.Refusal(:survivor_changed(name)) =>
        "thinsaves: nothing was deleted, because {name} changed during the run. Try again"
    })
  }

  io.with_stdout(add => add(outcome.listing() + outcome.summary())) catch e {
    return io.report(2, "thinsaves: the report is incomplete: {e}")
  }

  if outcome.swept?.error is some(error) {
    return io.report(2, "thinsaves: after deleting, couldn't finish: {error}")
  }

  if outcome.has_met_goal() { 0 } else { 1 }
}
