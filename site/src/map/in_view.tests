// A flight can't be played again, so all of it has to be in view.
import random
import test_tabs { BoundingBox, BrowserTab, css, role, wait }
import ../helpers { open_after, open_game }
import ../map_17 { summer }
import ../rules/game { Move }
import ../rules/players { moves_for }

with test_tabs

fn is_inside(inner: BoundingBox, outer: BoundingBox) -> Bool {
  outer.x <= inner.x
    and outer.y <= inner.y
    and inner.x + inner.width <= outer.x + outer.width
    and inner.y + inner.height <= outer.y + outer.height
}

fn resize(tab: BrowserTab, width: Int, height: Int) -> BoundingBox {
  tab.resize(width, height)
  BoundingBox { x: 0.0, y: 0.0, width: F64(width), height: F64(height) }
}

fn is_flying(tab: BrowserTab) -> Bool { tab.count(css(".trail")) == 1 }

// The map cuts off whatever goes over its edge, and its buttons lie on top of it.
fn expect_in_view(tab: BrowserTab, window: BoundingBox) {
  map = tab.bounding_box(css(".layers"))
  expect is_inside(map, window)
  buttons = if tab.is_visible("Zoom in") { tab.bounding_boxes(css(".chart button")) } else { [] }
  for bird in tab.bounding_boxes(css(".sky .bird")) {
    expect is_inside(bird, map) and not buttons.any(button => button.overlaps(bird))
  }

  if tab.count(css(".launch")) == 1 {
    expect is_inside(tab.bounding_box("Skip"), window)
      and not tab.bounding_box("Skip").overlaps(map)
  }
}

fn watch_to_the_end(tab: BrowserTab, window: BoundingBox) {
  expect is_flying(tab)
  while is_flying(tab) {
    expect_in_view(tab, window)
    wait(400ms)
  }
}

test "in a short window, the birds and Skip are in view from takeoff to landing" {
  set_time_limit(120s)
  (width, height) = each((375, 553), (844, 340), (853, 533), (768, 954), (390, 664))
  tab = open_after(4)
  window = resize(tab, width, height)
  for heading in ["south", "north"] {
    tab.tap("Watch them fly {heading}")
    watch_to_the_end(tab, window)
  }
}

// The least windows, and those on either side of each change of layout.
const awkward_windows: List<(Int, Int)> = [
  (320, 320), (896, 320), (897, 320), (320, 533), (320, 534), (1280, 800),
]

test "so is the largest flock, in any window of at least 320 px each way" {
  set_time_limit(120s)
  var rng = random.new(1)
  windows = awkward_windows + List.filled_by(4, _ => (320 + rng.below(800), 320 + rng.below(800)))
  (width, height) = windows[each(0..windows.size)]
  tab = open_game(moves_for(9, journeys: 16), seed: 9)
  window = resize(tab, width, height)
  for heading in ["south", "north"] {
    tab.tap("Watch them fly {heading}")
    expect heading == "north" or tab.count(css(".sky .bird")) == 40
    watch_to_the_end(tab, window)
  }
}

test "they stay in view if the window changes while they fly, and Skip can be pressed" {
  set_time_limit(120s)
  tab = open_after(4)
  tab.resize(390, 844)
  tab.tap("Watch them fly south")
  for (width, height) in awkward_windows + [(844, 390)] {
    expect_in_view(tab, resize(tab, width, height))
  }

  tab.tap("Skip")
  expect not is_flying(tab)
}

test "they're in view from the very foot of the page, when the map's key is at its longest" {
  set_time_limit(120s)
  (width, height) = awkward_windows[each(0..awkward_windows.size)]
  tab = open_after(8)
  window = resize(tab, width, height)
  expect tab.count(css(".legend li")) == 5
  tab.scroll_by("Watch them fly south", 0.0, 5000.0)
  tab.tap("Watch them fly south")
  expect_in_view(tab, window)
}

test "a flight behind the ultralight is in view too, and leaves the journal where it was" {
  set_time_limit(120s)
  (width, height) = each((320, 320), (375, 553), (844, 340))
  moves: List<Move> = each([], summer)
  tab = open_game(moves)
  window = resize(tab, width, height)
  tab.hover("Fly to Hollow Fen")
  tabs = tab.bounding_box(role(:tab, "Journal"))
  tab.click("Fly to Hollow Fen")
  expect tab.bounding_box(role(:tab, "Journal")) == tabs
  watch_to_the_end(tab, window)
}
