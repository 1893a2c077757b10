// thinsaves FOLDER
import cli
import io
import printf
import ./names

// Thins the automatic saves in a folder by what changed in them.
data Options {
  folder: cli.File,
  numbered: Bool,  // also take names such as cape.0017.txt for saves
}

Options is cli.Cli { folder as "FOLDER" }

fn run(options: Options) {
  folder = io.Folder.open_to_read(options.folder.path())
  var counts = Map<names.Piece, Int>()
  for name in folder.list_names() {
    if names.parse(name, options.numbered) is some(stamp) { counts.increment(stamp.piece) }
  }

  for piece, count in counts {
    Console.print(
      "{printf.replace_control_chars(piece.title())}: {count.with_noun("save", "saves")}"
    )
  }
}

fn main() -> u8 {
  options = cli.read<Options>("thinsaves") catch e { return cli.report(e) }
  run(options) catch e { return io.report(2, "thinsaves: {e}") }
  0
}
