import json
import test_tabs { BoundingBox, BrowserTab, css, open_blank_tab, open_tab, role, wait }
import ../rules/examples
import ../views/driving { enter, extents, idle, kept, periods, save_elsewhere }

with test_tabs

fn open_phone() -> BrowserTab {
  tab = open_blank_tab()
  tab.add_touch_screen()
  tab.resize(390, 664)
  tab.visit("/")
  tab
}

// Touches whatever is now in the middle of the box.
fn tap_at(tab: BrowserTab, box: BoundingBox) {
  surface = css(if tab.count(css("dialog")) > 0 { "dialog" } else { "html" })
  whole = tab.bounding_box(surface)
  (x, y) = (box.x + box.width / 2.0 - whole.x, box.y + box.height / 2.0 - whole.y)
  tab.finger_down(surface, x, y)
  tab.finger_up()
}

fn double_tap(tab: BrowserTab, target: Str, gap: Duration) {
  tab.hover(target)
  box = tab.bounding_box(target)
  tap_at(tab, box)
  wait(gap)
  tap_at(tab, box)
}

test "a double tap on the form's Cancel or Place paints nothing under it" {
  set_time_limit(120s)
  gap = each(100ms, 400ms)
  tab = open_phone()
  tab.tap("Place windows")
  wait(1s)
  double_tap(tab, "Cancel", gap)
  expect not tab.is_visible(role(:dialog)) and tab.is_disabled("Undo")
  wait(1s)
  tab.tap("Place windows")
  wait(1s)
  tab.type("Start", "18")
  tab.type("Length", "2")
  double_tap(tab, "Place", gap)
  expect idle(tab) == ["4 idle", "7 idle"]
  tab.click("Undo")
  expect tab.is_disabled("Undo")
}

test "a double click on Remove this chain removes one chain" {
  tab = open_tab("/")
  tab.resize(1400, 900)
  tab.double_click("Remove this chain")
  expect tab.texts(css(".tab-label .clipped")) == ["Altitude to screen"]
}

test "quick clicks on Undo, Redo and the zoom buttons each count" {
  set_time_limit(120s)
  is_phone = each(false, true)
  tab = if is_phone { open_phone() } else { open_tab("/") }
  for budget in ["2", "1"] { enter(tab, "Budget of Servos", budget) }
  for (button, budget, zoom) in [
    ("Undo", "3", "100%"),
    ("Redo", "1", "100%"),
    ("Zoom in", "1", "400%"),
    ("Zoom out", "1", "100%"),
  ] {
    if is_phone { double_tap(tab, button, 100ms) } else { tab.double_click(button) }
    expect tab.value("Budget of Servos") == budget
    expect tab.attribute(css(".board"), "style") == "width: {zoom};"
  }
}

// Each button in a dialog or a menu, each that removes something, and others that go from under the
// pointer. It's the last of its list, and the rest lead to it.
const routes: List<List<Text>> = [
  ["Place windows", "Cancel"],
  ["Place windows", "Place"],
  ["Paint Health", "Place windows", "Place"],
  ["Edit Servos from tick 13 of core 1", "Remove"],
  ["How it counts", "Close"],
  ["New", "Empty computer"],
  ["New", "Example: hidden faults", "Save and continue"],
  ["New", "Example: hidden faults", "Continue without saving"],
  ["New", "Example: hidden faults", "Cancel"],
  ["Add a step", role(:menuitem, "Health")],
  ["Remove this chain"],
  ["Remove Health"],
  ["Remove Servos"],
  ["Add a step", role(:menuitem, "Air data"), "Remove step 1"],
  ["Remove Servos", "Dismiss"],
  ["Paint the missing ticks"],
  ["Show this chain"],
]

// With eight cores, one lies under each dialog and each notice.
fn after_pressing(route: [Text], is_phone: Bool, is_double: Bool) -> (Text?, Text, Int) {
  tab = open_tab("/", browser: "{is_double}")
  if is_phone { tab.resize(390, 664) } else { tab.resize(1400, 900) }
  var example = examples.fly_by_wire()
  example.resize(60, 8)
  save_elsewhere(tab, json.encode(example))
  [.., button] = route else panic("a route ends at a button")
  for target in route[..route.size - 1] {
    tab.click(target)
    wait(600ms)
  }

  match (is_phone, is_double) {
    (true, true) => double_tap(tab, button, 200ms)
    (true, false) => tab.tap(button)
    (false, true) => tab.double_click(button)
    (false, false) => tab.click(button)
  }

  shown = tab.texts(css("dialog, [role=menu], .toast, .toolbox [aria-pressed=true], #tried"))
  (kept(tab), shown.join("\n"), tab.downloads().size)
}

test "a double click or tap does just what a single one does, whatever comes under it" {
  set_time_limit(120s)
  (route, is_phone) = (each(routes), each(false, true))
  expect after_pressing(route, is_phone, true) == after_pressing(route, is_phone, false)
}

test "a press in the same place counts again after half a second" {
  tab = open_tab("/")
  for _ in 0..2 {
    tab.click("Remove this chain")
    wait(510ms)
  }

  expect tab.count(role(:tab)) == 0
}

test "a click on Export takes what was being typed, and downloads the changed plan" {
  tab = open_tab("/")
  tab.resize(1400, 900)
  tab.type("Budget of Servos", "5")
  tab.click("Export as CSV")
  expect tab.downloads().size == 1
  rows = tab.downloads()[0].text().lines().filter(row => row.contains("Servos"))
  expect rows.size == 3 and rows.all(row => row.contains("Short of budget"))
}

test "a click on Paint the missing ticks takes what was being typed, and paints its own program" {
  tab = open_tab("/")
  tab.resize(1400, 900)
  tab.type("Budget of Servos", "5")
  tab.click("Paint the missing ticks")
  expect periods(tab, 2) == "Servos 4 / 5 4 / 5 4 / 5" and idle(tab) == ["6 idle", "5 idle"]
  expect extents(tab, "#core-2", "[data-program='4']") == [(16, 25), (46, 55)]
}

// A field, what's typed in it, and a button that the entry moves, changes, enables or covers.
const leavings: List<(Text, Text, Text)> = [
  ("Budget of Servos", "2.2 ms", "Export as CSV"),
  ("Budget of Servos", "5", "Edit Health from tick 26 of core 2"),
  ("Budget of Servos", "5", role(:button, "Program")),
  ("Budget of Servos", "5", "Undo"),
  ("Budget of Servos", "5", "Save"),
  ("Budget of Servos", "0", "Paint the missing ticks"),
  ("Budget of Displays", "7", "Paint the missing ticks"),
  ("Budget of Displays", "9", role(:tab, "Altitude to screen")),
  ("Budget of Health", "12", css("#problems li:last-child button", text: "Show this chain")),
  ("Name of Health", "W".repeat(40), css(".toolbox button", text: "Move")),
  ("Name of Health", "Radio", css(".program[data-program='5'] button")),
  ("Cores", "8", "Add a chain"),
  ("Cores", "8", "Remove this chain"),
  ("Cores", "8", "Remove step 2"),
  ("Cores", "8", "Add a step"),
  ("Cores", "8", "Add a program"),
  ("Limit, in ticks", "30", "Remove this chain"),
  ("Ticks in a cycle", "4", "Place windows"),
]

fn after_leaving(
  leaving: (Text, Text, Text),
  is_phone: Bool,
  by_enter: Bool,
) -> (Text?, Text, List<Text>) {
  (field, text, button) = leaving
  tab = open_tab("/", browser: "{by_enter}")
  if is_phone { tab.resize(390, 664) } else { tab.resize(1400, 900) }
  tab.type(field, text)
  if by_enter {
    tab.press("enter")
    tab.press_in(button, "enter")
  } else if is_phone {
    tab.hover(button)
    tap_at(tab, tab.bounding_box(button))
  } else {
    tab.hover(button)
    tab.pointer_down()
    tab.pointer_up()
  }

  shown = tab.texts(css("dialog, [role=menu], .toast, [aria-pressed=true], #chains, #windows"))
  (kept(tab), shown.join("\n"), tab.downloads().map(file => file.text()))
}

test "a click or a tap that leaves a field does just what Enter and then the button would" {
  set_time_limit(120s)
  (leaving, is_phone) = (each(leavings), each(false, true))
  expect after_leaving(leaving, is_phone, false) == after_leaving(leaving, is_phone, true)
}

test "a button that the entry takes away does nothing, and nor does what takes its place" {
  set_time_limit(120s)
  (field, text, button) = each(
    ("Ticks in a cycle", "50", "Edit Servos from tick 53 of core 1"),
    ("Budget of Displays", "6", "Paint the missing ticks"),
  )
  tab = open_tab("/")
  tab.type(field, text)
  tab.hover(button)
  tab.pointer_down()
  tab.pointer_up()
  expect tab.value(field) == text and not tab.is_visible(role(:dialog))
  tab.click("Undo")
  expect tab.is_disabled("Undo")
}

test "a press on a button enters the field even if it ends in no click" {
  tab = open_tab("/")
  tab.resize(1400, 900)
  tab.type("Limit, in ticks", "30")
  tab.drag("Move Air data", "Move Servos")
  wait(1s)
  expect tab.texts(css(".step"))[0] == "Control law"
  tab.reload()
  expect tab.value("Limit, in ticks") == "30"
}
