// The notebook's measurements as a CSV table.
import csv
import time
import ./entry { Entry }
import ./measurements { Letter, Line }

// It has a row for each line, in the order of `entries` and then by letter.
pub fn table_of(entries: [Entry]) -> Text {
  var writer = csv.Writer.for_people(',')
  writer.write_row(["creature", "species", "lens", "taken", "letter", "label", "microns"])
  for entry in entries {
    for (letter, line) in entry.measurements.by_letter() {
      writer.write_row(cells(entry, letter, line))
    }
  }

  // Without a byte-order mark, Excel garbles whatever isn't ASCII, such as a label's "µ".
  text = writer.take_text()
  if text.char_count() == text.size { text } else { "\u{feff}{text}" }
}

fn cells(entry: Entry, letter: Letter, line: Line) -> List<Text> {
  claim result.size == 7 and result[4] == letter.capital and result[5] == line.label
  claim result[6].to_int() == line.microns()

  [
    entry.name,
    entry.species.title,
    "{entry.lens.power}",
    to_the_second(entry.taken),
    letter.capital,
    line.label,
    "{line.microns()}",
  ]
}

fn to_the_second(moment: Moment) -> Text { "{time.format_ms(moment).cut('.').0}Z" }
