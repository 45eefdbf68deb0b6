// Measuring the map as Chromium draws it.
import test_tabs { BoundingBox, BrowserTab, css }
import ../art/scenery
import ../book { Move }
import ../map_layout { Point }
import ../tale { Ring }
import ./playing { open_saved }

pub const zoom_buttons = ".map button"

// Opens a tale with motion reduced, so that each figure stands still to be measured.
pub fn open_still(ring: Ring, moves: [Move]) -> BrowserTab {
  tab = open_saved(ring, moves)
  tab.resize(1280, 800)
  tab.set_reduced_motion(true)
  tab
}

// Measures what the browser has drawn, in the map's own units.
pub fn measure(tab: BrowserTab, selector: Str) -> List<BoundingBox> {
  map = tab.bounding_box(css(".map .ink"))
  scale = F64(scenery.width) / map.width
  tab.bounding_boxes(css(selector)).map(box => BoundingBox {
    x: (box.x - map.x) * scale,
    y: (box.y - map.y) * scale,
    width: box.width * scale,
    height: box.height * scale,
  })
}

pub fn distance_to(box: BoundingBox, point: Point) -> F64 {
  (x, y) = (F64(point.x), F64(point.y))
  (x - x.clamp(box.x, box.x + box.width)).hypot(y - y.clamp(box.y, box.y + box.height))
}
