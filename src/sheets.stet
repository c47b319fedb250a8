// Rows as CSV, which is how they come in and go out.
import csv
import io
import ./entries { Entry, Item }
import ./inventory { Rows }
import ./keys { AssetKey }

data Line { key: AssetKey, name: Text, location: Text, status: Text }
Line is csv.Csv

pub fn parse_puts(text: Str) -> List<Entry> {
  csv.decode<Line>(text, ',').map(line => {
    Entry.put(line.key, Item { name: line.name, location: line.location, status: line.status })
  })
}

pub fn print_rows(rows: Rows) {
  io.with_stdout(print => {
    print("key,name,location,status\n")
    for (key, item) in rows.pairs() {
      print(line_of(["{key}", item.name, item.location, item.status]))
    }
  })
}

pub fn line_of(cells: [Text]) -> Text {
  var line = ""
  csv.add_exact_row(edit line, cells, ',', :lf)
  line
}
