import test_tabs { BrowserTab, css, open_tab }
import ./driving { drag, enter, extents, start_afresh }

with test_tabs

test "each window is drawn at its ticks, with its switch, even across the end of the cycle" {
  tab = open_tab("/")
  expect tab.texts(css("#core-2 .window"))
    == ["Navigation", "Displays", "Health", "Navigation", "Displays", "Health", "Health"]
  expect extents(tab, "#core-2", ".window")
    == [(4, 16), (16, 25), (26, 33), (34, 46), (46, 53), (57, 60), (0, 3)]
  expect extents(tab, "#core-2", ".goes-on .switching") == [(57, 58)]
  expect tab.texts(css(".idle")) == ["6 idle", "7 idle"]
  expect tab.has_text(css("#timetable header"), "Repeats every 30 ms.")
}

test "each period shows what it grants, and a short one is marked" {
  tab = open_tab("/")
  expect tab.texts(css(".periods")) == [
    "Air data 4 / 4 4 / 4 4 / 4",
    "Control law 7 / 7 7 / 7 7 / 7",
    "Servos 4 / 3 4 / 3 4 / 3",
    "Navigation 11 / 11 11 / 11",
    "Displays 8 / 8 6 / 8",
    "Health 11 / 10",
  ]
  expect tab.texts(css(".period.short")) == ["6 / 8"]
  expect extents(tab, ".periods[data-program='4'] .track", ".short") == [(30, 60)]
  expect extents(tab, ".periods[data-program='5'] .track", ".working")
    == [(27, 33), (58, 60), (0, 3)]
}

test "paint lands on the right ticks when the board is zoomed in and scrolled" {
  tab = open_tab("/")
  tab.click("Zoom in")
  expect tab.overflows_horizontally(css(".scroller"))
  tab.press_in(css("#easel"), "end")
  drag(tab, 2, 54, 55)
  expect extents(tab, "#core-2", "[data-program='0']") == [(54, 56)]
}

// How much of each period's figure is inside its piece, which hides the rest.
fn figures_shown(tab: BrowserTab) -> List<Text> {
  (pieces, figures) = (tab.bounding_boxes(css(".period")), tab.bounding_boxes(css(".figure")))
  List.filled_by(pieces.size, at => {
    (piece, figure) = (pieces[at], figures[at])
    is_inside = piece.x <= figure.x
      and figure.x + figure.width <= piece.x + piece.width
      and piece.y <= figure.y
      and figure.y + figure.height <= piece.y + piece.height
    if is_inside { "all" } else if figure.overlaps(piece) { "part" } else { "none" }
  })
}

test "a period's figure is shown whole or not at all" {
  set_time_limit(120s)
  tab = open_tab("/")
  tab.resize(1400, 900)
  start_afresh(tab)
  enter(tab, "Ticks in a cycle", "1000")
  enter(tab, "Ticks to switch", "2")
  tab.click("Add a program")
  enter(tab, "Budget of Program 1", "200")
  enter(tab, "Offset of Program 1", "50")
  tab.click("Place windows")
  tab.type("Start", "100")
  enter(tab, "Length", "202")
  expect tab.texts(css(".period")).last() == "200 / 200" and figures_shown(tab) == ["none", "all"]
  tab.click("Zoom in")
  expect figures_shown(tab) == ["all", "all"]
  tab.click("Zoom out")

  // A short period's figure is bold, and so wider.
  enter(tab, "Budget of Program 1", each("200", "1000"))
  for offset in 55..=90 by 5 {
    enter(tab, "Offset of Program 1", "{offset}")
    expect not figures_shown(tab).has("part")
  }

  expect figures_shown(tab) == ["all", "all"]
}

// How many times as wide the timetable is as the part of it that's in view.
fn zoom(tab: BrowserTab) -> F64 {
  (tab.bounding_box(css(".board")).width / tab.bounding_box(css(".scroller")).width).round()
}

test "each zoom doubles the timetable's width, until no more than 16 ticks are in view" {
  set_time_limit(120s)
  tab = open_tab("/")
  enter(tab, "Ticks in a cycle", "1000")
  for width in [1.0, 2.0, 4.0, 8.0, 16.0, 32.0] {
    expect zoom(tab) == width
    tab.click("Zoom in")
  }

  expect zoom(tab) == 64.0 and tab.is_disabled("Zoom in")
  enter(tab, "Ticks in a cycle", "60")
  expect zoom(tab) == 4.0 and tab.is_disabled("Zoom in")
  enter(tab, "Ticks in a cycle", "16")
  expect tab.is_disabled("Zoom in") and tab.is_disabled("Zoom out")
}
