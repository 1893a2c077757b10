// thinsaves FOLDER --allowance SIZE
import cli
import io
import settings
import ./plan
import ./ranking { Rules }
import ./report
import ./survey

// Thins the automatic saves in a folder by what changed in them. A save is a text file with a date
// and a time in its name, or the word "autosave" and a number.
data Options {
  folder: cli.File,
  allowance: Allowance,            // the room that the saves may take, such as 500K or 20M
  pause: Pause = 30m,              // this long without a change ends a work session
  large_deletion: LineCount = 20,  // losing this many lines is a large deletion
  numbered: Bool,                  // also take names such as cape.0017.txt for saves
}

Options is cli.Cli {
  folder as "FOLDER"
  allowance as "-a --allowance SIZE"
  large_deletion as "--large-deletion LINES"
}

type Pause = Duration where it > 0s, "must be longer than 0s"
type LineCount = Int where it >= 1

data Allowance { bytes: Int }

Allowance is Shown, FromText {
  misfit = "must be a size with a unit, such as 500K or 20M"

  fn text(self) -> Text { "{@bytes}B" }

  // The unit is required, or 20 in place of 20M would delete nearly everything.
  fn read(text: Str) -> Allowance? {
    if not (try text.bytes.last()).is_letter() { return none }
    Allowance { bytes: try settings.SizeBase.decimal.parse_size(text.upper_ascii()) }
  }
}

fn run(options: Options) {
  folder = io.Folder.open_to_read(options.folder.path())
  surveys = survey.of(folder, options.numbered)
  rules = Rules { pause: options.pause, large_deletion: options.large_deletion }
  allowance = options.allowance.bytes
  decided = plan.decide(surveys.map(found => found.history), rules, Clock.now(), allowance)
  io.with_stdout(add => add(report.listing(surveys, decided) + report.summary(decided, allowance)))
}

fn main() -> u8 {
  options = cli.read<Options>("thinsaves") catch e { return cli.report(e) }
  run(options) catch e { return io.report(2, "thinsaves: {e}") }
  0
}
