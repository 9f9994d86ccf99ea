// The command line: reads the coordinator's folder, and reports what was done.
import cli
import io
import system
import ./loading
import ./messages
import ./network { Network }
import ./notices

// Tells consignees when a delay changes the arrival of their goods.
data Options { command: Command }

type Command =
  | notify(folder: cli.File)  // print a message for each affected consignee

Options is cli.Cli { command as "COMMAND" }

table Exit | code: u8 {
  done     | 0
  not_run  | 2  // Nothing was sent, because of a mistake in the options or the files.
}

fn warn(message: Str) { Log.line("delay-notifier: {system.unquoted_line(message)}") }

fn read_network(folder: Path) -> Network {
  loading.load(loading.Files {
    hubs: io.read_text("{folder}/hubs.csv"),
    legs: io.read_text("{folder}/legs.csv"),
    consignees: io.read_text("{folder}/consignees.csv"),
    consignments: io.read_text("{folder}/consignments.csv"),
    delays: io.read_text("{folder}/delays.csv"),
  })
}

fn dry_run(folder: Path) -> Exit {
  due = notices.all_notices(read_network(folder))
  for notice in due { Console.print(messages.preview(notice)) }
  Console.print("Dry run: {due.size.with_noun("message", "messages")} would be sent.")
  :done
}

fn run(command: Command) -> Exit {
  match command {
    :notify(folder) => dry_run(folder.path())
  }
}

fn main() -> u8 {
  options = cli.read<Options>("delay-notifier") catch e { return cli.report(e) }
  exit = run(options.command) catch e {
    warn("{e}")
    Exit.not_run
  }

  exit.code
}
