import test_tabs { BoundingBox, BrowserTab, css, open_blank_tab, open_tab, role, wait }
import ../views/driving { enter, idle }

with test_tabs

fn open_phone() -> BrowserTab {
  tab = open_blank_tab()
  tab.add_touch_screen()
  tab.resize(390, 664)
  tab.visit("/")
  tab
}

// Touches whatever is now in the middle of the box.
fn tap_at(tab: BrowserTab, box: BoundingBox) {
  surface = css(if tab.count(css("dialog")) > 0 { "dialog" } else { "html" })
  whole = tab.bounding_box(surface)
  (x, y) = (box.x + box.width / 2.0 - whole.x, box.y + box.height / 2.0 - whole.y)
  tab.finger_down(surface, x, y)
  tab.finger_up()
}

fn double_tap(tab: BrowserTab, target: Str, gap: Duration) {
  tab.hover(target)
  box = tab.bounding_box(target)
  tap_at(tab, box)
  wait(gap)
  tap_at(tab, box)
}

test "a double tap on the form's Cancel or Place paints nothing under it" {
  set_time_limit(120s)
  gap = each(100ms, 400ms)
  tab = open_phone()
  tab.tap("Place windows")
  wait(1s)
  double_tap(tab, "Cancel", gap)
  expect not tab.is_visible(role(:dialog)) and tab.is_disabled("Undo")
  wait(1s)
  tab.tap("Place windows")
  wait(1s)
  tab.type("Start", "18")
  tab.type("Length", "2")
  double_tap(tab, "Place", gap)
  expect idle(tab) == ["4 idle", "7 idle"]
  tab.click("Undo")
  expect tab.is_disabled("Undo")
}

test "a double click on Remove this chain removes one chain" {
  tab = open_tab("/")
  tab.resize(1400, 900)
  tab.double_click("Remove this chain")
  expect tab.texts(css(".tab-label .clipped")) == ["Altitude to screen"]
}

test "quick clicks on Undo, Redo and the zoom buttons each count" {
  set_time_limit(120s)
  is_phone = each(false, true)
  tab = if is_phone { open_phone() } else { open_tab("/") }
  for budget in ["2", "1"] { enter(tab, "Budget of Servos", budget) }
  for (button, budget, zoom) in [
    ("Undo", "3", "100%"),
    ("Redo", "1", "100%"),
    ("Zoom in", "1", "400%"),
    ("Zoom out", "1", "100%"),
  ] {
    if is_phone { double_tap(tab, button, 100ms) } else { tab.double_click(button) }
    expect tab.value("Budget of Servos") == budget
    expect tab.attribute(css(".board"), "style") == "width: {zoom};"
  }
}
