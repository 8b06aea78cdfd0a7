// What she can see in the windows that zooming in, or a phone, leaves her.
import test_tabs { BoundingBox, BrowserTab, css, open_tab }

with test_tabs

fn resized(tab: BrowserTab, size: (Int, Int)) -> BoundingBox {
  tab.resize(size.0, size.1)
  BoundingBox { x: 0.0, y: 0.0, width: F64(size.0), height: F64(size.1) }
}

// The browser scrolls by whole pixels, so an edge can be a fraction of one out.
fn is_inside(inner: BoundingBox, outer: BoundingBox) -> Bool {
  inner.x > outer.x - 1.0
    and inner.y > outer.y - 1.0
    and inner.x + inner.width < outer.x + outer.width + 1.0
    and inner.y + inner.height < outer.y + outer.height + 1.0
}

fn notices(tab: BrowserTab) -> List<BoundingBox> {
  if tab.is_visible(css(".toast")) { tab.bounding_boxes(css(".toast")) } else { [] }
}

test "a spoiler's heading and warning are in view, and clear of the notice, however she gets there" {
  tab = open_tab("/")
  window = resized(tab, each((683, 330), (320, 700), (480, 235)))
  for way in ["x", "n", "Skip to the content", "e"] {
    if way.size == 1 { tab.press(way) } else { tab.press_in(way, "enter") }
    expect tab.is_focused(css("h1", showing: "Low Tide at Noon")) and notices(tab).size == 1
    for part in [tab.bounding_box(css("h1")), tab.bounding_box(css("#warning"))] {
      expect is_inside(part, window) and not part.overlaps(notices(tab)[0])
    }
  }
}
