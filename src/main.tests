// These tests run the real main on a simulated machine.
import server/scenarios { CommandResult, run_command, write_file }

test "saves are sorted into pieces" with scenarios {
  scenarios.run(main, autostart: false, () => {
    for name in ["cape.autosave1", "cape.autosave2", "hood.autosave1", "notes.txt"] {
      write_file("saves/{name}", "")
    }

    expect run_command("saves")
      == CommandResult { stdout: "cape.autosave#: 2 saves\nhood.autosave#: 1 save\n" }
  })
}
