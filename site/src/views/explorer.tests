import test_tabs { BrowserTab, css, open_tab, role }
import ./driving { drag, enter, extents }

with test_tabs

fn open_altitude() -> BrowserTab {
  tab = open_tab("/")
  tab.click(role(:tab, "Altitude to screen"))
  tab
}

// The wait and then the run, in a drawing of two cycles.
fn hop(tab: BrowserTab, program: Int) -> List<(Int, Int)> {
  extents(tab, ".hop[data-program='{program}'] .track", ":is(.wait, .run)", ticks: 120)
}

test "the worst journey is drawn across the end of the cycle" {
  tab = open_altitude()
  expect tab.texts(css(".cycle")) == ["cycle 1", "cycle 2"]
  expect tab.texts(css(".hop"))
    == ["Air data wait 20, run 4", "Navigation wait 10, run 11", "Displays wait 31, run 8"]
  expect hop(tab, 0) == [(1, 21), (21, 25)]
  expect hop(tab, 3) == [(25, 35), (35, 46)]
  expect hop(tab, 4) == [(46, 77), (77, 85)]
  expect extents(tab, ".hop[data-program='4'] .track", ".other-run", ticks: 120) == [(17, 25)]
  expect extents(tab, ".total .track", ":is(.delay, .late)", ticks: 120) == [(1, 85), (81, 85)]
  expect tab.texts(css(".ends span")) == ["Sensor at 1", "Output at 85"]
}

test "the chart has a column for each start, and marks those that are over the limit" {
  tab = open_altitude()
  expect extents(tab, ".chart", ".over") == [(1, 2), (2, 3), (3, 4), (4, 5)]
  boxes = tab.bounding_boxes(css(".column > div"))
  delays = boxes.map(box => (84.0 * box.height / boxes[1].height).round())
  expect delays.size == 60 and (delays[0], delays[2], delays[59]) == (25.0, 83.0, 26.0)
}

test "another start can be tried, and the longest delay stays in view" {
  tab = open_altitude()
  tab.type("Try a start", "41")
  expect tab.texts(css("#tried")) == ["A change in tick 41 reaches the output after 44 ticks."]
  expect hop(tab, 0) == [(41, 61), (61, 65)] and tab.is_visible("84 ticks")
  tab.click(css(".column:first-child"))
  expect tab.texts(css("#tried")) == ["A change in tick 0 reaches the output after 25 ticks."]
  tab.click("Back to the worst")
  expect tab.value("Try a start") == "1"
}

test "the journey follows the worst start as the timetable changes" {
  tab = open_altitude()
  tab.click("Paint Displays")
  drag(tab, 2, 53, 54)
  expect tab.texts(css("#tried")) == ["A change in tick 21 reaches the output after 64 ticks."]
}

test "a start that's being tried stays as the timetable changes" {
  tab = open_altitude()
  tab.type("Try a start", "22")
  tab.click("Paint the missing ticks")
  expect tab.texts(css("#tried")) == ["A change in tick 22 reaches the output after 63 ticks."]
}

test "a start that was tried on a removed chain doesn't hide the next one's worst" {
  tab = open_tab("/")
  tab.type("Try a start", "41")
  tab.click("Remove this chain")
  expect tab.is_visible("Removed Gust to elevator. You can undo it.")
  expect tab.texts(css("#tried")) == ["A change in tick 1 reaches the output after 84 ticks."]
}

test "the chart marks a limit of up to three times the longest delay" {
  tab = open_tab("/")
  enter(tab, "Limit, in ticks", "108")
  expect tab.texts(css(".chart .limit")) == ["limit 108"]
  enter(tab, "Limit, in ticks", "109")
  expect tab.count(css(".chart .limit")) == 0
  expect tab.texts(css(".figures > div")).last() == "To spare 73 ticks 36.5 ms"
}
