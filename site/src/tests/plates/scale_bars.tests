// Measures the scale bars of pictures of every width that the notebook has, and the plates' words.
import test_tabs { BrowserTab, TestColor, css, wait }
import ../helpers/microscope { open_paused, slide_to }
import ../helpers/notebook { captions, file_rough, newest_photo, wait_for_plate }
import ../helpers/plate_reader { Plate, bar_row, color_in, download_plate, pixels_in, shown_at }
import ../../rules/optics { Lens }
import ../../rules/picture { Picture }
import ../../rules/point { Point }

with test_tabs

// In microns. They're in the order of the tour, and are all resting after four and a half seconds.
table Sitter | called: Str | width: Int | bar: Int | lens: Lens {
  mabel      | "Mabel"     | 224        | 20       | :scanning
  iris       | "Iris"      | 160        | 20       | :high
  rex        | "Rex"       | 256        | 50       | :low
  ulysses    | "Ulysses"   | 256        | 50       | :medium
  hugo       | "Hugo"      | 192        | 20       | :medium
  caspar     | "Caspar"    | 256        | 50       | :high
}

fn turn_to(tab: BrowserTab, sitter: Sitter) {
  tab.click("{sitter.lens.power}×")
  slide_to(tab, sitter.called)
}

fn open_newest(tab: BrowserTab, look: Str) {
  tab.click(css(".entries li:first-child .entry"))
  tab.click(look)
  wait_for_plate(tab)
}

// The portrait is closed again afterward.
fn download_newest(tab: BrowserTab, look: Str = "Portrait") -> Plate {
  open_newest(tab, look)
  plate = download_plate(tab)
  tab.click("Close")
  plate
}

// Whether the photo is spread over just the plate's 640 pixels. If it is, each of those lies
// between four of the photo's, and so does its green.
fn is_enlargement(plate: Plate, photo: Picture) -> Bool {
  width = Int(photo.width)
  for at in 0..720 * 720 by 7 {
    pixel = Point(F64(at % 720), F64(at / 720))
    offset = pixel - 359.5
    if offset.length() > 310.0 { continue }
    place = (offset / 640.0 + 0.5) * F64(width) - 0.5
    corner = place.y.to_int_clamped() * width + place.x.to_int_clamped()
    greens = [0, 1, width, width + 1].map(step => color_in(photo, corner + step).g).sorted()
    if not (greens[0] - 1 <= plate.at(pixel).g <= greens[3] + 1) { return false }
  }

  true
}

test "a card's scale bar is as long as it says, by its own picture's pixels" {
  set_time_limit(5m)
  (tab, sitter) = (open_paused(after: 4s), each(Sitter.all))
  turn_to(tab, sitter)
  file_rough(tab)
  expect captions(tab, 1)[0].starts_with("{sitter.bar} µm {sitter.called} ")
  expect 16 * Int(newest_photo(tab, 1).width) == sitter.width * sitter.lens.power
  for window in [1280, 340] {
    tab.resize(window, 800)
    share = tab.bounding_box(css(".entry .bar")).width / tab.bounding_box(css(".entry img")).width
    expect (share * F64(sitter.width)).is_near(F64(sitter.bar), 0.1)
  }
}

test "a downloaded plate has its picture and its scale bar at the same scale" {
  set_time_limit(5m)
  tab = open_paused(after: 4s)
  var labels = List<(Int, List<TestColor>)>()
  for index, sitter in Sitter.all {
    turn_to(tab, sitter)
    file_rough(tab)
    photo = newest_photo(tab, index + 1)
    plate = download_newest(tab)
    expect plate.bar_length().is_near(640.0 * F64(sitter.bar) / F64(sitter.width), 0.1)
    expect is_enlargement(plate, photo)

    // A test can't read the label, but it has to be the same just when the bar is.
    label = plate.area(Point(550, 670), 120, 30)
    for (bar, earlier) in labels { expect (label == earlier) == (bar == sitter.bar) }
    labels.push((sitter.bar, label))
  }
}

// Whether these words could be what's written from `middle` on a baseline, in letters of this size.
// Fonts differ, so it goes by how wide the ink is, whether it's centered and how much there is.
fn has_words(plate: Plate, words: Str, middle: Int, baseline: Int, size: Int) -> Bool {
  var columns = List<Int>()
  for y in baseline - size / 2..baseline {
    for x, color in plate.row(y) {
      if x >= 2 * middle - 720 and color.r < 140 { columns.push(x) }
    }
  }

  (left, right) = (columns.min() else return false, columns.max() else return false)
  letter_width = F64(right - left) / F64(words.char_count() * size)
  ink_share = F64(columns.size) / F64((right - left) * size / 2)
  (left + right - 2 * middle).abs() < size / 2
    and 0.3 < letter_width < 0.8
    and 0.1 < ink_share < 0.6
}

test "a plate has ink for its name, for its species and length, and for its bar's microns" {
  set_time_limit(5m)
  (sitter, kind) =
    each((Sitter.mabel, "Laterna filiarum, 190 µm"), (Sitter.ulysses, "Remigula succina, 225 µm"))
  tab = open_paused(after: 4s)
  slide_to(tab, sitter.called)
  file_rough(tab)
  for look in ["Portrait", "Depth"] {
    plate = download_newest(tab, look: look)
    expect has_words(plate, sitter.called, 360, 748, 44)
    expect has_words(plate, kind, 360, 784, 25)
    expect has_words(plate, "{sitter.bar} µm", 610, 692, 22)
  }
}

test "Caspar's picture at 40× just fills a plate, which has its pixels unchanged after a reload" {
  set_time_limit(5m)
  tab = open_paused(after: 4s)
  turn_to(tab, :caspar)
  file_rough(tab)
  photo = newest_photo(tab, 1)
  wait(1s)
  tab.reload()
  _ = captions(tab, 1)
  plate = download_newest(tab)
  expect photo.width == 640
  for at, pixel in pixels_in(Point(40, 40), 640, 640) {
    if (pixel - 359.5).length() < 318.0 { expect plate.at(pixel) == color_in(photo, at) }
  }
}

// A download is drawn afresh, so the tests above don't speak for the page without this one.
test "the plate that's on show is the one that's downloaded, and 3D keeps its name and species" {
  set_time_limit(5m)
  tab = open_paused(after: 4s)
  turn_to(tab, :mabel)
  file_rough(tab)
  for look in ["Portrait", "Depth", "3D"] {
    plate = download_newest(tab, look: look)
    open_newest(tab, look)

    // These go through the name, the species, the picture, the bar and its label.
    rows: List<Int> = if look == "3D" { [740, 778] } else { [740, 778, 360, bar_row, 686] }
    for y in rows {
      for x in 200..680 by 5 {
        pixel = Point(F64(x), F64(y))
        expect shown_at(tab, :plate, pixel).r == plate.at(pixel).r
      }
    }

    tab.click("Close")
  }
}

// Whether the plate that's on show has ink across the middle of the bar, and of its label.
fn shows_bar_and_label(tab: BrowserTab) -> List<Bool> {
  wait_for_plate(tab)
  [bar_row, 686].map(y => {
    pixels_in(Point(590, F64(y)), 40, 1).any(pixel => shown_at(tab, :plate, pixel).r < 200)
  })
}

test "3D has no scale bar, says that it isn't to scale, and downloads as Portrait does" {
  set_time_limit(5m)
  tab = open_paused(after: 4s)
  turn_to(tab, :iris)
  file_rough(tab)
  _ = captions(tab, 1)
  tab.click(css(".entry"))
  tab.click("3D")

  // It rocks to both sides and back in four and a half seconds.
  for _ in 0..9 {
    expect shows_bar_and_label(tab) == [false, false]
    wait(500ms)
  }

  expect tab.has_text(css(".explanation"), "isn't to scale")
  expect tab.name_of(css("#plate")) == "Iris, in 3D"
  for look in ["Portrait", "3D", "Depth"] {
    tab.click(look)
    expect shows_bar_and_label(tab) == [look != "3D", look != "3D"]
  }

  expect tab.name_of(css("#plate")) == "Iris, with a scale bar"
  tab.click("Close")
  plate = download_newest(tab, look: "3D")
  expect plate.bar_length().is_near(80.0, 0.1) and has_words(plate, "20 µm", 610, 692, 22)
  expect plate == download_newest(tab) and plate != download_newest(tab, look: "Depth")
}
