// The end-to-end tests run the real main on a simulated machine. They're in end_to_end/, with a
// file for each subject, apart from the one here, which tries all of the subjects at once.
import server/scenarios { CommandResult, power_loss, run_command, write_file }
import ./engine
import ./end_to_end/runs { run_script, saved_journal }

pub fn with_tool(scene: fn()) { scenarios.run(main, autostart: false, scene) }

// The engine's own test keeps its changes and checkpoints in memory. Here they go through the file.
test "random scripts print the same after power cuts" (steps: u8) with scenarios {
  set_time_limit(120s)
  runs = engine.play(Int(steps) + 100)
  with_tool(() => {
    _ = run_script([])
    var backup = saved_journal()
    for run in runs {
      match run.folder {
        :as_left => {}
        :backed_up => backup = saved_journal()
        :restored => write_file("db/journal", backup)
      }

      expect run_command("db", input: run.script) == CommandResult { stdout: run.output }
      power_loss()
    }
  })
}
