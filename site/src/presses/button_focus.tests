import test_tabs { css, open_tab, role, wait }
import ../views/driving { extents, idle, kept, periods, tap_at }

with test_tabs

test "a click on Export takes what was being typed, and downloads the changed plan" {
  tab = open_tab("/")
  tab.resize(1400, 900)
  tab.type("Budget of Servos", "5")
  tab.click("Export as CSV")
  expect tab.downloads().size == 1
  rows = tab.downloads()[0].text().lines().filter(row => row.contains("Servos"))
  expect rows.size == 3 and rows.all(row => row.contains("Short of budget"))
}

test "a click on Paint the missing ticks takes what was being typed, and paints its own program" {
  tab = open_tab("/")
  tab.resize(1400, 900)
  tab.type("Budget of Servos", "5")
  tab.click("Paint the missing ticks")
  expect periods(tab, 2) == "Servos 4 / 5 4 / 5 4 / 5" and idle(tab) == ["6 idle", "5 idle"]
  expect extents(tab, "#core-2", "[data-program='4']") == [(16, 25), (46, 55)]
}

// A field, what's typed in it, and a button that the entry moves, changes, enables or covers.
const leavings: List<(Text, Text, Text)> = [
  ("Budget of Servos", "2.2 ms", "Export as CSV"),
  ("Budget of Servos", "5", "Edit Health from tick 26 of core 2"),
  ("Budget of Servos", "5", role(:button, "Program")),
  ("Budget of Servos", "5", "Undo"),
  ("Budget of Servos", "5", "Save"),
  ("Budget of Servos", "0", "Paint the missing ticks"),
  ("Budget of Displays", "7", "Paint the missing ticks"),
  ("Budget of Displays", "9", role(:tab, "Altitude to screen")),
  ("Budget of Health", "12", css("#problems li:last-child button", text: "Show this chain")),
  ("Name of Health", "W".repeat(40), css(".toolbox button", text: "Move")),
  ("Name of Health", "Radio", css(".program[data-program='5'] button")),
  ("Cores", "8", "Add a chain"),
  ("Cores", "8", "Remove this chain"),
  ("Cores", "8", "Remove step 2"),
  ("Cores", "8", "Add a step"),
  ("Cores", "8", "Add a program"),
  ("Limit, in ticks", "30", "Remove this chain"),
  ("Ticks in a cycle", "4", "Place windows"),
]

fn after_leaving(
  leaving: (Text, Text, Text),
  is_phone: Bool,
  by_enter: Bool,
) -> (Text?, Text, List<Text>) {
  (field, text, button) = leaving
  tab = open_tab("/", browser: "{by_enter}")
  if is_phone { tab.resize(390, 664) } else { tab.resize(1400, 900) }
  tab.type(field, text)
  if by_enter {
    tab.press("enter")
    tab.press_in(button, "enter")
  } else if is_phone {
    tab.hover(button)
    tap_at(tab, tab.bounding_box(button))
  } else {
    tab.hover(button)
    tab.pointer_down()
    tab.pointer_up()
  }

  shown = tab.texts(css("dialog, [role=menu], .toast, [aria-pressed=true], #chains, #windows"))
  (kept(tab), shown.join("\n"), tab.downloads().map(file => file.text()))
}

test "a click or a tap that leaves a field does just what Enter and then the button would" {
  set_time_limit(120s)
  (leaving, is_phone) = (each(leavings), each(false, true))
  expect after_leaving(leaving, is_phone, false) == after_leaving(leaving, is_phone, true)
}

test "a button that the entry takes away does nothing, and nor does what takes its place" {
  set_time_limit(120s)
  (field, text, button) = each(
    ("Ticks in a cycle", "50", "Edit Servos from tick 53 of core 1"),
    ("Budget of Displays", "6", "Paint the missing ticks"),
  )
  tab = open_tab("/")
  tab.type(field, text)
  tab.hover(button)
  tab.pointer_down()
  tab.pointer_up()
  expect tab.value(field) == text and not tab.is_visible(role(:dialog))
  tab.click("Undo")
  expect tab.is_disabled("Undo")
}

test "a press on a button enters the field even if it ends in no click" {
  tab = open_tab("/")
  tab.resize(1400, 900)
  tab.type("Limit, in ticks", "30")
  tab.drag("Move Air data", "Move Servos")
  wait(1s)
  expect tab.texts(css(".step"))[0] == "Control law"
  tab.reload()
  expect tab.value("Limit, in ticks") == "30"
}
