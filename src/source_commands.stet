// The commands that change or show the source.
import error
import io
import system
import ./change_log
import ./entries { Cursor, Entry, Item }
import ./frames
import ./keys { AssetKey }
import ./sheets

pub fn commit(source: Path, take entries: List<Entry>) {
  // A write is only acknowledged once it's committed to a sound log, and at the position it got.
  claim before Console.print(line) {
    frames.is_sound_up_to returned true
      and last change_log.ChangeLog.append(_, written) returned end
      and written == old entries
      and line == "committed at position {end.position}"
  }

  end = change_log.open_to_write(source).append(entries)
  Console.print("committed at position {end.position}")
}

pub fn put(source: Path, key: AssetKey, name: Str, location: Str, status: Str) {
  item = Item { name: as_typed(name), location: as_typed(location), status: as_typed(status) }
  commit(source, [:put(key, item)])
}

// Arguments arrive escaped, so that any bytes can pass for text.
fn as_typed(argument: Str) -> Text {
  system.raw_name_bytes(argument).into_text() else fail error.other("the row isn't UTF-8")
}

pub fn load(source: Path, file: Path?) {
  text =
    io.reader_or_stdin(file).read_all().into_text() else fail error.other("the rows aren't UTF-8")
  commit(source, sheets.parse_puts(text))
}

pub fn dump(source: Path, position: Size?) {
  log = change_log.open(source)
  sheets.print_rows(log.inventory_at(position else log.head().position).rows.iter())
}

pub fn print_log(source: Path) {
  log = change_log.open(source)
  io.with_stdout(print => {
    print("position,entry,key,name,location,status\n")
    var reader = log.reader(Cursor {}, log.head())
    while reader.next() is some(batch) {
      start = reader.at.position - batch.size
      for index, entry in batch { print(log_line(start + index + 1, entry)) }
    }
  })
}

fn log_line(position: Int, entry: Entry) -> Text {
  sheets.line_of(match entry {
    :put(key, item) => ["{position}", "put", "{key}", item.name, item.location, item.status]
    :delete(key) => ["{position}", "delete", "{key}", "", "", ""]
    :low_marker => ["{position}", "low", "", "", "", ""]
    :high_marker => ["{position}", "high", "", "", "", ""]
  })
}
