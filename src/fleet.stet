// Reads the fleet file, which is CSV with a row for each unit.
import csv
import ./headings { Header, byte_order_mark }
import ./stray_quotes
import ./unit_row { Decoder, Reading }

// A row whose values can't be used is kept too, so that whoever looks for that unit learns why.
pub data Entry { line: Size, station: Text, serial: Text, reading: Reading }

pub fn Entry.name(self) -> Text { "{@station}  {@serial}" }

// Fails only if the file as a whole can't be read as a table with the right columns.
pub fn parse(text: Str) -> List<Entry> {
  // A second header may begin with a byte-order mark too, and the reader allows no quote after one.
  readable = text.replace("\n{byte_order_mark}\"", "\n\"")
  file_lines = readable.lines()

  // A reader with names stops at a ragged row, so this one has none.
  var reader = csv.reader(readable, ',')
  header_cells: List<Text> = if reader.next() { reader.row } else { [] }
  header_line = reader.line
  header = Header.read(header_line, header_cells)

  var decoder = Decoder(header.names), entries = List<Entry>(), fits_some_row = false
  while reader.next() {
    (line, cells) = (reader.line, reader.row[..])
    mismatch = header.mismatch(cells)
    if mismatch is none { fits_some_row = true }
    joined = stray_quotes.joined_lines(line, cells, is_ragged: mismatch is not none)
    header.check_for_second(line, cells, joined)
    if not joined.is_empty() {
      // Each line is listed, so that each unit can still be found.
      reason = stray_quotes.reason(joined, mismatch)
      for part in joined {
        entries.push(entry_of(header, part.number, part.cells, :refused(reason)))
      }
    } else if mismatch is some(words) {
      entries.push(entry_of(header, line, cells, :refused("it has {words}")))
    } else {
      entries.push(entry_of(header, line, cells, decoder.read(file_lines[line - 1..])))
    }
  }

  if stray_quotes.has_swallowed_row(header_cells, fits_some_row) {
    fail csv.ParseError { line: header_line, kind: :unclosed_quote }
  }

  entries
}

fn entry_of(header: Header, line: Size, cells: [Text], take reading: Reading) -> Entry {
  Entry {
    line,
    station: header.cell(cells, "station"),
    serial: header.cell(cells, "serial"),
    reading,
  }
}
