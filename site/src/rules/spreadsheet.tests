import ./measurements { Measurements }
import ./point { Point }

fn row_for(label: Str) -> Text {
  var measurements = Measurements()
  _ = measurements.lay(Line { first: Point(0, 0), second: Point(30, 40), label })
  table_of([
    Entry {
      name: "Hugo",
      species: :lantern,
      length: 150,
      width: 192,
      lens: :scanning,
      frames: 1,
      percent_sharp: 24,
      top: 32,
      bottom: 108,
      taken: time.parse("2027-03-01T00:59:59.999+01:00") else panic("that's a time"),
      photo: [],
      depth_map: [],
      measurements,
    },
  ]).replace("creature,species,lens,taken,letter,label,microns\r\n", "")
}

test "a time is in UTC, and loses its fraction of a second" {
  expect row_for("") == "Hugo,Lantern globe,5,2027-02-28T23:59:59Z,A,,50\r\n"
}

test "a spreadsheet won't garble a label, or run it as a formula" {
  expect row_for("µ").starts_with("\u{feff}Hugo,") and row_for("µ").ends_with(",µ,50\r\n")
  expect csv.rows(row_for("=1+1"), ',')[0][5..] == ["'=1+1", "50"]
}
