import csv
import json
import test_tabs { BrowserTab, css, open_tab, role }
import ../rules/examples
import ./driving { drag, enter, save_elsewhere }

with test_tabs

fn exported(tab: BrowserTab) -> List<Text> {
  tab.click("Export as CSV")
  file = tab.downloads().last() else panic("nothing was downloaded")
  csv.rows(file.text(), ',').map(cells => cells.join("|"))
}

test "the table lists each window once" {
  tab = open_tab("/")
  rows = tab.texts(css("#windows tbody tr"))
  expect rows.size == 15 and rows[1] == "1 Control law 5 8 1 7 2.5 ms 4 ms Passes Edit"
  expect rows[13] == "2 Displays 46 7 1 6 23 ms 3.5 ms Short of budget Edit"
  expect rows[14] == "2 Health crosses the end 57 6 1 5 28.5 ms 3 ms Passes Edit"
}

test "the export has the same windows" {
  tab = open_tab("/")
  lines = exported(tab)
  expect tab.downloads()[0].name == "Fly-by-wire computer windows.csv" and lines.size == 16
  expect lines[0]
    == "core|program|start|length|switching|working|wraps|start_ms|length_ms|cycle|tick_us|check|plan_check|period|offset"
  expect lines[2] == "1|Control law|5|8|1|7|no|2.5|4|60|500|Passes|Fails|20|0"
  expect lines[14] == "2|Displays|46|7|1|6|no|23|3.5|60|500|Short of budget|Fails|30|0"
  expect lines[15] == "2|Health|57|6|1|5|yes|28.5|3|60|500|Passes|Fails|60|0"
}

test "the export flags a clash, and keeps an awkward name in one cell" {
  tab = open_tab("/")
  enter(tab, "Name of Air data", `Air, "raw"`)
  drag(tab, 2, 3, 3)
  expect exported(tab)[10] == `2|Air, "raw"|3|1|1|0|no|1.5|0.5|60|500|On two cores|Fails|20|0`
}

test "a window that stops at the end of the cycle doesn't wrap" {
  tab = open_tab("/")
  tab.click("Paint Servos")
  drag(tab, 1, 58, 59)
  expect exported(tab)[9] == "1|Servos|53|7|1|6|no|26.5|3.5|60|500|Passes|Fails|20|0"
}

// How many rows have this `check` and `plan_check`, and how many there are.
fn count_checked(tab: BrowserTab, checks: Str) -> (Int, Int) {
  rows = exported(tab)[1..]
  (rows.count(row => row.split('|').list()[11..13].join("|") == checks), rows.size)
}

test "every row of the export says whether the whole plan passes" {
  tab = open_tab("/")
  enter(tab, "Budget of Displays", "6")
  expect count_checked(tab, "Passes|Passes") == (15, 15)
  expect exported(tab)[0].ends_with("|tick_us|check|plan_check|period|offset")
  tab.click(role(:tab, "Altitude to screen"))
  enter(tab, "Limit, in ticks", "61")
  expect count_checked(tab, "Passes|Fails") == (15, 15)
  expect exported(tab)[1] == "1|Air data|0|5|1|4|no|0|2.5|60|500|Passes|Fails|20|0"
  enter(tab, "Limit, in ticks", "62")
  expect count_checked(tab, "Passes|Passes") == (15, 15)
  tab.click("Add a program")
  expect count_checked(tab, "Passes|Fails") == (15, 15)
}

test "each row of the export ends with its program's period and offset" {
  tab = open_tab("/")
  enter(tab, "Offset of Servos", "13")
  lines = exported(tab)
  expect lines[3] == "1|Servos|13|5|1|4|no|6.5|2.5|60|500|Passes|Fails|20|13"
  expect lines[4] == "1|Air data|20|5|1|4|no|10|2.5|60|500|Passes|Fails|20|0"
}

test "a phone shows each row's core, program, start and Edit side by side" {
  set_time_limit(120s)
  (width, name) = each((360, "Servos"), (360, "W".repeat(40)), (414, "Flight control actuators"))
  tab = open_tab("/")
  save_elsewhere(tab, json.encode(examples.fly_by_wire()).replace("Servos", name))
  tab.resize(width, 740)
  expect tab.texts(css("#windows tr:has([data-program='2']) > :nth-child(3)")) == ["13", "33", "53"]
  cells = tab.bounding_boxes(css("#windows tbody td:is(:nth-child(-n + 3), :last-child)"))
  expect cells.size == 15 * 4 and not tab.overflows_horizontally(css("#windows .owner"))
  for row in cells.chunks(4) {
    (core, start, edit_cell) = (row[0], row[2], row[3])
    expect core.x >= 0.0 and edit_cell.x + edit_cell.width <= F64(width)
    expect start.x + start.width <= edit_cell.x
  }
}

test "a name that a spreadsheet would misread gets a ' in the export, but not in the table" {
  tab = open_tab("/")
  enter(tab, "Name of Air data", "+28V bus")
  enter(tab, "Name of Servos", "007")
  expect exported(tab)[1..4].map(row => Text(row.split('|').list()[1]))
    == ["'+28V bus", "Control law", "'007"]
  expect tab.texts(css("#windows .owner"))[..3] == ["+28V bus", "Control law", "007"]
}
