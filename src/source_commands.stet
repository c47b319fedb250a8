// The commands that change or show the source.
import csv
import io
import ./change_log
import ./entries { Cursor, Entry }

pub fn commit(source: Path, take entries: List<Entry>) {
  end = change_log.open(source).append(entries)
  Console.print("committed at position {end.position}")
}

pub fn print_log(source: Path) {
  log = change_log.open(source)
  io.with_stdout(print => {
    print("position,entry,key,name,location,status\n")
    log.each_batch(Cursor {}, log.head(), (entries, end) => {
      for index, entry in entries {
        print(log_line(end.position - entries.size + index + 1, entry))
      }
    })
  })
}

fn log_line(position: Int, entry: Entry) -> Text {
  cells: List<Text> = match entry {
    :put(key, item) => ["put", "{key}", item.name, item.location, item.status]
    :delete(key) => ["delete", "{key}", "", "", ""]
  }

  var line = "{position},"
  csv.add_exact_row(edit line, cells, ',', :lf)
  line
}
