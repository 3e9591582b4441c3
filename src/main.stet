// liveq STORE [SCRIPT]
import cli
import io
import system
import ./clients { Clients }
import ./engine { Engine }
import ./entries { Entries }
import ./session { Failure }
import ./store { Store }

// Runs a script of writers and clients against the store in the folder STORE, and prints a line of
// JSON for each event. With no SCRIPT, it reads standard input.
data Options { store: cli.File, script: cli.File? }

Options is cli.Cli { store as "STORE", script as "SCRIPT" }

// `Engine.execute` accounts for each of its reads, so no query may be read in any other way.
claim never uses Store.read except [Engine.execute]
claim never uses Store.select except [Store.read]
claim never uses Entries.read except [Store.select]
claim never uses Entries.read_at except [Store.select]
claim never uses Entries.has_changed except [Clients.reconnect]

fn run(options: Options) {
  input = io.reader_or_stdin(options.script?.path()) catch e { fail Failure.unreadable_script(e) }
  session.run(options.store.path(), input, needs_newlines: options.script is none)
}

fn report(exit_code: u8, message: Str) -> u8 {
  io.report(exit_code, "liveq: {system.unquoted_line(message)}")
}

fn main() -> u8 {
  options = cli.read<Options>("liveq") catch e { return cli.report(e) }
  run(options) catch failure {
    return match failure {
      :mistake(message) => report(1, message)
      :unreadable_script(e) => report(2, "can't read the script: {e.unquoted()}")
      :lost_output(e) => report(3, "output was lost: {e.unquoted()}")
      :store_failed(message) => report(4, message)
    }
  }

  0
}
