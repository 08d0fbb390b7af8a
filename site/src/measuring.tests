// Reads the layout and the canvas, for the page's tests.
import test_tabs { BoundingBox, BrowserTab, TestColor, css }

// Whether a box is wholly in a window of this size. Layout is in fractions of a pixel, and
// scrolling isn't.
pub fn fits(box: BoundingBox, width: Int, height: Int) -> Bool {
  box.x > -1.0
    and box.x + box.width < F64(width + 1)
    and box.y > -1.0
    and box.y + box.height < F64(height + 1)
}

pub fn river(tab: BrowserTab) -> BoundingBox { tab.bounding_box(css("canvas")) }

// The river and the photo are both painted 960 pixels wide, and then scaled by this to fit.
fn canvas_scale(tab: BrowserTab) -> F64 { tab.bounding_box(css("canvas")).width / 960.0 }

// These take points of the picture as it's painted.
pub fn painted_colors(tab: BrowserTab, points: [(F64, F64)]) -> List<TestColor> {
  scale = canvas_scale(tab)
  points.map(((x, y)) => tab.color_at(css("canvas"), x * scale, y * scale))
}

pub fn painted_color(tab: BrowserTab, x: F64, y: F64) -> TestColor {
  painted_colors(tab, [(x, y)])[0]
}

// How far across the picture a point of the window is.
pub fn painted_x(tab: BrowserTab, window_x: F64) -> F64 {
  (window_x - tab.bounding_box(css("canvas")).x) / canvas_scale(tab)
}
