// The command line.
import cli
import io
import ./change_log
import ./churn
import ./entries { Item }
import ./keys { AssetKey }
import ./source_commands

// Copies an equipment inventory while it goes on changing. SOURCE and COPY are folders.
type Command =
  // make an empty source
  | init(source: cli.File)
  // add a row to the source, or replace it
  | put(source: cli.File, key: AssetKey, name: Text, location: Text, status: Text)
  // remove a row from the source
  | delete(source: cli.File, key: AssetKey)
  // put every row of a CSV file, in one commit
  | load(source: cli.File, file: cli.FileOrDash)
  // keep the source busy with made-up changes
  | churn(source: cli.File, churn.Options)
  // print the source's rows as CSV
  | dump(source: cli.File, DumpOptions)
  // print the source's change log
  | log(source: cli.File)

data DumpOptions {
  at: Size?,  // print them as they were at this log position
}

Command is cli.Cli
DumpOptions is cli.Cli { at as "--at POSITION" }

fn run(command: Command) {
  match command {
    :init(source) => change_log.create(source.path())
    :put(source, key, name, location, status) => {
      source_commands.commit(source.path(), [:put(key, Item { name, location, status })])
    }
    :delete(source, key) => source_commands.commit(source.path(), [:delete(key)])
    :load(source, file) => source_commands.load(source.path(), file.path())
    :churn(source, options) => churn.run(source.path(), options)
    :dump(source, options) => source_commands.dump(source.path(), options.at)
    :log(source) => source_commands.print_log(source.path())
  }
}

pub fn main() -> u8 {
  command = cli.read<Command>("weave") catch e { return cli.report(e) }
  run(command) catch e { return io.report(1, "weave: {e}") }
  0
}
