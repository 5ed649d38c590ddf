import json
import test_tabs { BrowserTab, css, open_blank_tab, open_tab, role, wait }
import ../rules/examples
import ../views/driving { enter, idle, kept, save_elsewhere, tap_at }

with test_tabs

fn open_phone() -> BrowserTab {
  tab = open_blank_tab()
  tab.add_touch_screen()
  tab.resize(390, 664)
  tab.visit("/")
  tab
}

fn double_tap(tab: BrowserTab, target: Str, gap: Duration) {
  tab.hover(target)
  box = tab.bounding_box(target)
  tap_at(tab, box)
  wait(gap)
  tap_at(tab, box)
}

test "a double tap on the form's Cancel or Place paints nothing under it" {
  set_time_limit(120s)
  gap = each(100ms, 400ms)
  tab = open_phone()
  tab.tap("Place windows")
  wait(1s)
  double_tap(tab, "Cancel", gap)
  expect not tab.is_visible(role(:dialog)) and tab.is_disabled("Undo")
  wait(1s)
  tab.tap("Place windows")
  wait(1s)
  tab.type("Start", "18")
  tab.type("Length", "2")
  double_tap(tab, "Place", gap)
  expect idle(tab) == ["4 idle", "7 idle"]
  tab.click("Undo")
  expect tab.is_disabled("Undo")
}

test "a double click on Remove this chain removes one chain" {
  tab = open_tab("/")
  tab.resize(1400, 900)
  tab.double_click("Remove this chain")
  expect tab.texts(css(".tab-label .clipped")) == ["Altitude to screen"]
}

test "quick clicks on Undo, Redo and the zoom buttons each count" {
  set_time_limit(120s)
  is_phone = each(false, true)
  tab = if is_phone { open_phone() } else { open_tab("/") }
  for budget in ["2", "1"] { enter(tab, "Budget of Servos", budget) }
  for (button, budget, zoom) in [
    ("Undo", "3", "100%"),
    ("Redo", "1", "100%"),
    ("Zoom in", "1", "400%"),
    ("Zoom out", "1", "100%"),
  ] {
    if is_phone { double_tap(tab, button, 100ms) } else { tab.double_click(button) }
    expect tab.value("Budget of Servos") == budget
    expect tab.attribute(css(".board"), "style") == "width: {zoom};"
  }
}

// Each button in a dialog or a menu, each that removes something, and others that go from under the
// pointer. It's the last of its list, and the rest lead to it.
const routes: List<List<Text>> = [
  ["Place windows", "Cancel"],
  ["Place windows", "Place"],
  ["Paint Health", "Place windows", "Place"],
  ["Edit Servos from tick 13 of core 1", "Remove"],
  ["How it counts", "Close"],
  ["New", "Empty computer"],
  ["New", "Example: hidden faults", "Save and continue"],
  ["New", "Example: hidden faults", "Continue without saving"],
  ["New", "Example: hidden faults", "Cancel"],
  ["Add a step", role(:menuitem, "Health")],
  ["Remove this chain"],
  ["Remove Health"],
  ["Remove Servos"],
  ["Add a step", role(:menuitem, "Air data"), "Remove step 1"],
  ["Remove Servos", "Dismiss"],
  ["Paint the missing ticks"],
  ["Show this chain"],
]

// With eight cores, one lies under each dialog and each notice.
fn after_pressing(route: [Text], is_phone: Bool, is_double: Bool) -> (Text?, Text, Int) {
  tab = open_tab("/", browser: "{is_double}")
  if is_phone { tab.resize(390, 664) } else { tab.resize(1400, 900) }
  var example = examples.fly_by_wire()
  example.resize(60, 8)
  save_elsewhere(tab, json.encode(example))
  [.., button] = route else panic("a route ends at a button")
  for target in route[..route.size - 1] {
    tab.click(target)
    wait(600ms)
  }

  match (is_phone, is_double) {
    (true, true) => double_tap(tab, button, 200ms)
    (true, false) => tab.tap(button)
    (false, true) => tab.double_click(button)
    (false, false) => tab.click(button)
  }

  shown = tab.texts(css("dialog, [role=menu], .toast, .toolbox [aria-pressed=true], #tried"))
  (kept(tab), shown.join("\n"), tab.downloads().size)
}

test "a double click or tap does just what a single one does, whatever comes under it" {
  set_time_limit(120s)
  (route, is_phone) = (each(routes), each(false, true))
  expect after_pressing(route, is_phone, true) == after_pressing(route, is_phone, false)
}

test "a press in the same place counts again after half a second" {
  tab = open_tab("/")
  for _ in 0..2 {
    tab.click("Remove this chain")
    wait(510ms)
  }

  expect tab.count(role(:tab)) == 0
}
