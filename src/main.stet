// The command line.
import cli
import io
import ./change_log
import ./entries { Item }
import ./keys { AssetKey }
import ./source_commands

// Copies an equipment inventory while it goes on changing. SOURCE and COPY are folders.
type Command =
  // make an empty source
  | init(source: cli.File)
  // add a row to the source, or replace it
  | put(source: cli.File, key: AssetKey, name: Text, location: Text, status: Text)
  // remove a row from the source
  | delete(source: cli.File, key: AssetKey)
  // print the source's change log
  | log(source: cli.File)

Command is cli.Cli

fn run(command: Command) {
  match command {
    :init(source) => change_log.create(source.path())
    :put(source, key, name, location, status) => {
      source_commands.commit(source.path(), [:put(key, Item { name, location, status })])
    }
    :delete(source, key) => source_commands.commit(source.path(), [:delete(key)])
    :log(source) => source_commands.print_log(source.path())
  }
}

pub fn main() -> u8 {
  command = cli.read<Command>("weave") catch e { return cli.report(e) }
  run(command) catch e { return io.report(1, "weave: {e}") }
  0
}
