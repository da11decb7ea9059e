// Helpers that read the canvas back, for a test that has worked out where the camera must be.
import test_tabs { BrowserTab, TestColor, css }
import ./rules/vector { Vector }

// The color at a place in the city, when the camera shows `span` meters across from `middle`.
pub fn color(tab: BrowserTab, middle: Vector, span: Vector, place: Vector) -> TestColor {
  box = tab.bounding_box(css("canvas"))
  offset = (place - middle) * min(box.width / span.x, box.height / span.y)
  tab.color_at(css("canvas"), box.width / 2.0 + offset.x, box.height / 2.0 + offset.y)
}

// The colors for 8 m round a place, since a line is thin and may have gaps.
pub fn colors_near(
  tab: BrowserTab,
  middle: Vector,
  span: Vector,
  place: Vector,
) -> List<TestColor> {
  List.filled_by(7 * 7, spot => {
    color(tab, middle, span, place + Vector { x: F64(spot % 7 - 3), y: F64(spot / 7 - 3) } * 2.7)
  })
}

// From the balcony, the first lesson's towers are framed with 25 m to spare. They run from
// (-90, -295) to (712, 323).
const balcony_middle = Vector { x: 311.0, y: 14.0 }
const balcony_span = Vector { x: 852.0, y: 668.0 }

pub fn from_balcony(tab: BrowserTab, x: F64, y: F64) -> TestColor {
  color(tab, balcony_middle, balcony_span, Vector { x, y })
}

pub fn colors_from_balcony(tab: BrowserTab, place: Vector) -> List<TestColor> {
  colors_near(tab, balcony_middle, balcony_span, place)
}
