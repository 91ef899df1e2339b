// A flight can't be played again, so all of it has to be in view.
import test_tabs { BoundingBox, BrowserTab, css, wait }
import ../helpers { open_after }

with test_tabs

fn is_inside(inner: BoundingBox, outer: BoundingBox) -> Bool {
  outer.x <= inner.x
    and outer.y <= inner.y
    and inner.x + inner.width <= outer.x + outer.width
    and inner.y + inner.height <= outer.y + outer.height
}

fn resize(tab: BrowserTab, width: Int, height: Int) -> BoundingBox {
  tab.resize(width, height)
  BoundingBox { x: 0.0, y: 0.0, width: F64(width), height: F64(height) }
}

fn is_flying(tab: BrowserTab) -> Bool { tab.count(css(".trail")) == 1 }

fn expect_in_view(tab: BrowserTab, window: BoundingBox) {
  for bird in tab.bounding_boxes(css(".sky .bird")) { expect is_inside(bird, window) }
  expect is_inside(tab.bounding_box("Skip"), window)
}

fn watch_to_the_end(tab: BrowserTab, window: BoundingBox) {
  expect is_flying(tab)
  while is_flying(tab) {
    expect_in_view(tab, window)
    wait(400ms)
  }
}

test "in a short window, the birds and Skip are in view from takeoff to landing" {
  set_time_limit(120s)
  (width, height) = each((375, 553), (844, 340), (853, 533), (768, 954), (390, 664))
  tab = open_after(4)
  window = resize(tab, width, height)
  for heading in ["south", "north"] {
    tab.tap("Watch them fly {heading}")
    watch_to_the_end(tab, window)
  }
}
