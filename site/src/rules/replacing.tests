import time
import ./measurements { Line, Measurements }
import ./point { Point }

fn mabel(percent_sharp: Int, year: Int = 2027) -> Entry {
  Entry {
    name: "Mabel",
    species: :lantern,
    length: 190,
    width: 224,
    lens: :medium,
    frames: 2,
    percent_sharp,
    top: 32,
    bottom: 108,
    taken: time.parse("{year}-03-01T09:00:00Z") else panic("that's a time"),
    photo: [],
    depth_map: [],
  }
}

fn mixed_notebook() -> Map<Text, Entry> {
  var entries = Map<Text, Entry>(), measurements = Measurements()
  _ = measurements.lay(Line { first: Point(0, 0), second: Point(30, 40) })
  entries["rough"] = mabel(18, year: 2026)
  entries["finished"] = mabel(100)
  entries["Hugo"] = Entry { ..mabel(18), name: "Hugo" }
  entries["nearly"] = mabel(99)
  entries["at 10×"] = Entry { ..mabel(28), lens: :low }
  entries["measured"] = Entry { ..mabel(18), measurements }
  entries["by a fast clock"] = mabel(54, year: 2999)
  entries
}

test "a finished portrait replaces its own unmeasured tries, whatever their dates" {
  entries = mixed_notebook()
  expect replaced_by(mabel(100), entries.keys(), entries) == ["rough", "nearly", "by a fast clock"]
  expect replaced_by(mabel(100), [], Map()) == []
}

test "an unfinished portrait replaces nothing" {
  entries = mixed_notebook()
  expect replaced_by(mabel(each(0, 54, 99)), entries.keys(), entries) == []
}

test "a try that has come or gone since the finished one was filed isn't counted" {
  expect replaced_by(mabel(100), ["torn out", "nearly"], mixed_notebook()) == ["nearly"]
}
