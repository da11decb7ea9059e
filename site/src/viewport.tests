// What a person can see of the page, in a window of a known size.
import test_tabs { BoundingBox, BrowserTab, css }

// A part may stick out by `slack` pixels and still count as in view.
pub data Viewport { tab: BrowserTab, width: Int, height: Int, slack: F64 = 0.0 }

pub fn resize(tab: BrowserTab, width: Int, height: Int) -> Viewport {
  tab.resize(width, height)
  Viewport { tab, width, height }
}

// The parts that are missing, or are cut off by the window, or by the panel if they're in that. If
// they `may_scroll`, only their sides count.
pub fn Viewport.cut_off(self, selectors: [Str], may_scroll: Bool = false) -> List<Text> {
  window = BoundingBox { x: 0.0, y: 0.0, width: F64(@width), height: F64(@height) }
  panel = @tab.bounding_box(css(".panel"))
  @name_all(selectors.filter(selector => {
    boxes = @tab.bounding_boxes(css(selector))
    frames: List<BoundingBox> = if selector.starts_with(".panel") {
      [window, panel]
    } else {
      [window]
    }

    boxes.is_empty()
      or boxes.any(box => frames.any(frame => overhang(box, frame, may_scroll) > @slack))
  }))
}

fn overhang(box: BoundingBox, frame: BoundingBox, may_scroll: Bool) -> F64 {
  across = max(frame.x - box.x, box.x + box.width - frame.x - frame.width)
  down = max(frame.y - box.y, box.y + box.height - frame.y - frame.height)
  if may_scroll { across } else { max(across, down) }
}

// The parts that are too narrow for what's in them.
pub fn Viewport.overflowing(self, selectors: [Str]) -> List<Text> {
  @name_all(selectors.filter(selector => @tab.overflows_horizontally(css(selector))))
}

fn Viewport.name_all(self, selectors: [Str]) -> List<Text> {
  selectors.map(selector => "{selector} at {@width} by {@height}")
}
