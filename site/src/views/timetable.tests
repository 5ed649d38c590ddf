import test_tabs { css, open_tab }
import ./driving { drag, extents }

with test_tabs

test "each window is drawn at its ticks, with its switch, even across the end of the cycle" {
  tab = open_tab("/")
  expect tab.texts(css("#core-2 .window"))
    == ["Navigation", "Displays", "Health", "Navigation", "Displays", "Health", "Health"]
  expect extents(tab, "#core-2", ".window")
    == [(4, 16), (16, 25), (26, 33), (34, 46), (46, 53), (57, 60), (0, 3)]
  expect extents(tab, "#core-2", ".goes-on .switching") == [(57, 58)]
  expect tab.texts(css(".idle")) == ["6 idle", "7 idle"]
  expect tab.has_text(css("#timetable header"), "Repeats every 30 ms.")
}

test "each period shows what it grants, and a short one is marked" {
  tab = open_tab("/")
  expect tab.texts(css(".periods")) == [
    "Air data 4 / 4 4 / 4 4 / 4",
    "Control law 7 / 7 7 / 7 7 / 7",
    "Servos 4 / 3 4 / 3 4 / 3",
    "Navigation 11 / 11 11 / 11",
    "Displays 8 / 8 6 / 8",
    "Health 11 / 10",
  ]
  expect tab.texts(css(".period.short")) == ["6 / 8"]
  expect extents(tab, ".periods[data-program='4'] .track", ".short") == [(30, 60)]
  expect extents(tab, ".periods[data-program='5'] .track", ".working")
    == [(27, 33), (58, 60), (0, 3)]
}

test "paint lands on the right ticks when the board is zoomed in and scrolled" {
  tab = open_tab("/")
  tab.click("Zoom in")
  expect tab.overflows_horizontally(css(".scroller"))
  tab.press_in(css("#easel"), "end")
  drag(tab, 2, 54, 55)
  expect extents(tab, "#core-2", "[data-program='0']") == [(54, 56)]
}
