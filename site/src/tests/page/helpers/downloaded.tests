// Waits for the pictures that the page downloads, and looks in them.
import test_tabs { BrowserTab, TestColor, becomes_true, wait }
import ../../../rules/paper { Vector, vector }
import ./png { Picture }

// Waits for this many downloads, and then a while longer in which no other may come. A picture is
// empty unless the GPU was drawing when it was taken.
pub fn expect_downloads(tab: BrowserTab, count: Int) {
  expect becomes_true(3s, () => tab.downloads().size >= count)
  tab.set_gpu_drawing(false)
  wait(300ms)
  expect tab.downloads().size == count
}

pub fn download(tab: BrowserTab, index: Int) -> Picture {
  png.read_png(tab.downloads()[index].body)
}

// Presses Save or Take home, which has to give just one picture.
pub fn picture_from(tab: BrowserTab, button: Str) -> Picture {
  count = tab.downloads().size
  tab.set_gpu_drawing(true)
  tab.click(button)
  expect_downloads(tab, count + 1)
  download(tab, count)
}

pub fn saved_color(picture: Picture, at: Vector) -> TestColor {
  picture.color_at((at.x * 7.0).to_int_clamped(), (at.y * 7.0).to_int_clamped())
}

// The places on the paper, a millimeter apart, where a saved picture has such a color.
pub fn places_in(picture: Picture, is_wanted: fn(TestColor) -> Bool) -> List<Vector> {
  var places = List<Vector>()
  for y in 0..200 {
    for x in 0..280 {
      if is_wanted(picture.color_at(x * 7 + 3, y * 7 + 3)) {
        places.push(vector(F64(x), F64(y)) + 0.5)
      }
    }
  }

  places
}

// A tool reaches 24 mm, and a filing and its ink a little farther.
pub fn is_in_patch(at: Vector, middle: Vector) -> Bool { (at - middle).length() < 27.0 }

// The color is in one patch around this place, and nowhere else.
pub fn expect_patch(picture: Picture, middle: Vector, is_wanted: fn(TestColor) -> Bool) {
  places = places_in(picture, is_wanted)
  expect places.size > 30 and places.filter(at => not is_in_patch(at, middle)) == []
}
