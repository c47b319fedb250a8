// The command line.
import cli
import io
import ./capture
import ./change_log
import ./churn
import ./compaction
import ./copy_commands
import ./copy_ids
import ./copy_turns { Turns }
import ./ctrl_z
import ./entries { Entry }
import ./frames
import ./keys { AssetKey, KeyRange }
import ./ledger { Ledger }
import ./log_turns
import ./recovery
import ./segment_files { SegmentFiles }
import ./sheets
import ./source_commands

// Copies an equipment inventory while it goes on changing.
type Command =
  // make an empty source
  | init(source: cli.File)
  // add a row to the source, or replace it
  | put(source: cli.File, key: AssetKey, name: Text, location: Text, status: Text)
  // remove a row from the source
  | delete(source: cli.File, key: AssetKey)
  // put every row of a CSV file, in one commit
  | load(source: cli.File, file: cli.FileOrDash)
  // keep the source busy with made-up changes
  | churn(source: cli.File, churn.Options)
  // print the source's rows as CSV
  | dump(source: cli.File, DumpOptions)
  // print the source's change log
  | log(source: cli.File)
  // start a copy, resume it, or bring it up to date
  | capture(source: cli.File, copy_folder: cli.File, capture.Options)
  // stop trusting a range of keys, such as 10..20 or 50..end, and copy it again
  | recopy(source: cli.File, copy_folder: cli.File, range: KeyRange, capture.Options)
  // replace all of a ready copy's segments with one
  | compact(copy_folder: cli.File)
  // compare a copy with the source, at the copy's position
  | verify(source: cli.File, copy_folder: cli.File)
  // say whether a copy is ready, and at what log position
  | status(copy_folder: cli.File)
  // print a ready copy's rows as CSV, and its position on standard error
  | export(copy_folder: cli.File, ExportOptions)

data DumpOptions {
  at: Size?,  // print them as they were at this log position
}

data ExportOptions {
  keys: KeyRange?,  // print only these keys, such as 10..20, even if others are still to be copied
}

Command is cli.Cli
DumpOptions is cli.Cli { at as "--at POSITION" }
ExportOptions is cli.Cli { keys as "--keys RANGE" }

// Apart from writing the source's log and head, and removing the segments that a compaction has
// replaced, no command changes, replaces or removes a file.
claim never uses files except [
  files.read,
  io.save_new,
  io.make_folders,
  io.lock,
  io.sync,
  change_log.create,
  change_log.ChangeLog.append,
  SegmentFiles.remove_replaced,
]

claim never uses SegmentFiles.remove_replaced except [compaction.compact]

// The source's locks are only taken while Ctrl-Z is being put off. The one other lock is a copy's.
claim never uses io.open_appender except [log_turns.take_turn]
claim never uses io.lock except [log_turns.take_turn, Turns.wait_for_lock]
claim never uses io.File.lock except [io.open_appender, io.lock, recovery.save_as]
claim before log_turns.take_turn(_, _) inside ctrl_z.put_off { ctrl_z.suspend never called }

claim before recovery.save_as(_, _, _) inside ctrl_z.put_off { ctrl_z.suspend never called }

// Whichever command seals it, a segment holds just what the log has in its span, and its chunk has
// the range's exact rows at the span's end. For a compacted segment, `compact` has that claim.
claim never uses io.save_new except [SegmentFiles.seal_next, copy_ids.choose]
claim never uses SegmentFiles.seal_next except [SegmentFiles.append, compaction.compact]

claim before SegmentFiles.append(_, segment) {
  every log: List<Entry> {
    if frames.reads_back_as(log) and segment.span.from.position <= log.size {
      segment.is_true_to(log)
    }
  }
}

// A segment only counts if it has been read from its file and judged, or has just been sealed.
claim never uses Ledger.take_in except [SegmentFiles.take_file]
claim never uses Ledger.believe except [Ledger.take_in, SegmentFiles.seal_next]

// No command calls a copy ready unless it's an exact one, on either stream. Apart from these,
// there's only CSV, help, and messages about a failure or a wait.
claim before Console.print(line) { copy_commands.is_honest(line) }
claim before io.print_error(line) { copy_commands.is_honest_notice(line) }

claim never uses Stdout except [
  Console.print,
  Stdout.flush,
  sheets.print_rows,
  source_commands.print_log,
  cli.read,
  cli.report,
]

claim never uses Log except [
  io.print_error,
  io.report,
  cli.report,
  io.save_new,
  io.File.lock,
  log_turns.take_turn,
  Turns.wait_for_lock,
]

fn run(command: Command) {
  // Copying changes no row of the source.
  claim before change_log.ChangeLog.append(_, entries) {
    command is :put(..) | :delete(..) | :load(..) | :churn(..)
      or every entry in entries { entry is :low_marker | :high_marker }
  }

  match command {
    :init(source) => change_log.create(source.path())
    :put(source, key, name, location, status) => {
      source_commands.put(source.path(), key, name, location, status)
    }
    :delete(source, key) => source_commands.commit(source.path(), [:delete(key)])
    :load(source, file) => source_commands.load(source.path(), file.path())
    :churn(source, options) => churn.run(source.path(), options)
    :dump(source, options) => source_commands.dump(source.path(), options.at)
    :log(source) => source_commands.print_log(source.path())
    :capture(source, folder, options) =>
      copy_commands.run_capture(source.path(), folder.path(), options)
    :recopy(source, folder, range, options) =>
      copy_commands.recopy(source.path(), folder.path(), range, options)
    :compact(folder) => copy_commands.compact(folder.path())
    :verify(source, folder) => copy_commands.verify(source.path(), folder.path())
    :status(folder) => copy_commands.print_status(folder.path())
    :export(folder, options) => copy_commands.export_rows(folder.path(), options.keys)
  }
}

pub fn main() -> u8 {
  command = cli.read<Command>("weave") catch e { return cli.report(e) }
  run(command) catch e { return io.report(1, "weave: {e}") }
  0
}
