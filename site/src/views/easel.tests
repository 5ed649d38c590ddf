import test_tabs { css, open_tab }
import ./driving { begin_drag, drag, extents, idle, notices, point, problems, spot }

with test_tabs

test "a stroke is checked while it's drawn, and is still there after a reload" {
  tab = open_tab("/")
  tab.click("Paint Displays")
  begin_drag(tab, 2, 52, 53)
  expect tab.texts(css(".period.short")) == ["7 / 8"]
  point(tab, 1, 54)  // The hand strays onto the other core.
  tab.pointer_up()
  tab.reload()
  expect tab.count(css(".period.short")) == 0 and idle(tab) == ["6 idle", "5 idle"]
}

test "a program on two cores is marked on both, even while it's only being switched in" {
  tab = open_tab("/")
  tab.click("Paint Navigation")
  drag(tab, 1, 4, 3)
  expect extents(tab, "#core-1", ".clash") == [(4, 5)]
  expect extents(tab, "#core-2", ".clash") == [(4, 5)]
  expect extents(tab, ".periods[data-program='3'] .track", ".clash") == [(4, 5)]
}

test "the eraser stops at the edge when it's dragged past it" {
  tab = open_tab("/")
  tab.click("Erase")
  drag(tab, 1, 6, -3)
  expect extents(tab, "#core-1", ".window")[0] == (7, 13)
}

test "a window can be moved to another core, and round the end of the cycle" {
  tab = open_tab("/")
  tab.click("Move")
  begin_drag(tab, 2, 27, 40)
  point(tab, 1, 59)
  tab.pointer_up()
  expect extents(tab, "#core-1", "[data-program='5']") == [(58, 60), (0, 5)]
  expect idle(tab) == ["4 idle", "14 idle"]
  expect tab.texts(css("#readout"))
    == ["Core 1, tick 59: Health has 7 ticks from tick 58, and works for 6"]
}

test "Escape calls off a stroke" {
  tab = open_tab("/")
  begin_drag(tab, 1, 10, 30)
  expect idle(tab)[0] == "4 idle"
  tab.press("escape")
  tab.pointer_up()
  expect idle(tab)[0] == "6 idle"
}

test "a second finger doesn't end a stroke, and an interrupted touch paints nothing" {
  tab = open_tab("/")
  ((x, y), (far_x, far_y)) = (spot(tab, 1, 18), spot(tab, 2, 55))
  tab.finger_down(css("#easel"), x, y)
  tab.finger_down(css("#easel"), far_x, far_y, finger: 2)
  tab.finger_up(finger: 2)
  expect idle(tab) == ["5 idle", "7 idle"]
  tab.cancel_touch()
  expect idle(tab) == ["6 idle", "7 idle"]
}

test "the keys can paint" {
  tab = open_tab("/")
  tab.click("Paint Displays")
  for key in ["down", "end", "shift+left", "space", "shift+right", "left", "space"] {
    tab.press_in(css("#easel"), key)
  }

  tab.reload()
  expect extents(tab, "#core-2", "[data-program='4']") == [(16, 25), (46, 59)]
}

test "a change in another tab calls off the stroke here, and is kept" {
  (tab, other) = (open_tab("/"), open_tab("/"))
  for key in ["space", "end"] { tab.press_in(css("#easel"), key) }
  expect idle(tab) == ["0 idle", "7 idle"]
  other.click("Erase")
  for key in ["down", "space", "end", "space"] { other.press_in(css("#easel"), key) }
  expect idle(tab) == ["6 idle", "60 idle"]
}

test "a stroke can begin on a window's name, which is drawn above any clash" {
  tab = open_tab("/")
  tab.click("Erase")
  drag(tab, 2, 7, 7)  // This is in the middle of "Navigation".
  expect idle(tab) == ["6 idle", "8 idle"]
}

test "the keys can move a window, which erases what it lands on, as one step for Undo" {
  tab = open_tab("/")
  before = tab.texts(css("#windows tbody tr"))
  tab.focus(css("#easel"))
  for key in ["m", "end", "home"] { tab.press(key) }
  for distance in [5, 8] {
    for _ in 0..distance { tab.press("right") }
    tab.press("space")
  }

  expect extents(tab, "#core-1", "[data-program='1']") == [(13, 21), (25, 33), (45, 53)]
  expect extents(tab, "#core-1", "[data-program='2']") == [(33, 38), (53, 58)]
  expect extents(tab, "#core-1", "[data-program='0']") == [(0, 5), (21, 25), (40, 45)]
  expect notices(tab) == [] and problems(tab).size == 6
  tab.press("ctrl+z")
  expect tab.texts(css("#windows tbody tr")) == before and tab.is_disabled("Undo")
}
