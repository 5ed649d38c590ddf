import test_tabs { css, open_tab }
import ../views/driving { drag, extents, idle, notices, point, spot }

with test_tabs

test "the ticks stay where they are while a stroke makes the page longer or shorter" {
  set_time_limit(120s)
  ((width, height), tool) = (each((1400, 1900), (800, 2500)), each("Erase", "Move", "Paint Health"))
  tab = open_tab("/")
  tab.resize(width, height)
  tab.click(tool)
  tab.scroll_by(css("#easel"), 0.0, 100.0)
  point(tab, 1, 0)
  aimed = tab.bounding_box(css("#easel"))
  tab.pointer_down()
  for tick in [10, 59, 0] {
    point(tab, 1, tick)
    expect tab.bounding_box(css("#easel")) == aimed
  }
}

// The long name gives the tools another row, which moves the cores down.
const typings: List<(Text, Text)> = [
  ("Budget of Servos", "9"),
  ("Name of Servos", "W".repeat(40)),
  ("Cores", "4"),
  ("Tick, in µs", "999999"),
]

test "a stroke that enters a field is made where it was aimed, and the ticks stay there" {
  set_time_limit(120s)
  ((field, text), tool) = (each(typings), each("Paint Air data", "Move"))
  tab = open_tab("/")
  tab.click(tool)
  tab.type(field, text)
  ((x, _), (far_x, _)) = (spot(tab, 2, 52), spot(tab, 2, 54))
  aimed = tab.bounding_box(css("#easel"))
  top_of_core_2 = aimed.height / 2.0 + 3.0
  tab.point_at(css("#easel"), x, top_of_core_2)
  tab.pointer_down()
  expect tab.bounding_box(css("#easel")).y == aimed.y
  tab.point_at(css("#easel"), far_x, top_of_core_2)
  tab.pointer_up()
  expect idle(tab)[..2] == ["6 idle", if tool == "Move" { "7 idle" } else { "5 idle" }]
  expect extents(tab, "#core-2", "[data-program='4']")[1]
    == if tool == "Move" { (48, 55) } else { (46, 52) }
  for _ in 0..2 { tab.click("Undo") }
  expect tab.is_disabled("Undo") and tab.value(field) != text
}

test "a press paints nothing if the entry that it makes takes its tick from under it" {
  (field, text) = each(("Ticks in a cycle", "120"), ("Ticks in a cycle", "59"), ("Cores", "1"))
  tab = open_tab("/")
  tab.type(field, text)
  drag(tab, 2, 19, 19)
  expect tab.value(field) == text
  expect notices(tab).last() == "Your entry changed the timetable, so nothing was painted."
  tab.click("Undo")
  expect tab.is_disabled("Undo") and idle(tab) == ["6 idle", "7 idle"]
}
