import test_tabs { css, open_tab, role }
import ./driving { begin_drag, drag, enter, idle, periods }

with test_tabs

test "a stroke is one step to undo and redo, and the verdict follows" {
  tab = open_tab("/")
  expect tab.texts(css("#verdict")) == ["2 problems"] and tab.is_disabled("Undo")
  tab.press("5")
  drag(tab, 2, 53, 54)
  drag(tab, 2, 53, 54)  // This changes nothing, so it isn't a step.
  expect tab.texts(css("#verdict")) == ["All checks pass"]
  tab.press("ctrl+z")
  expect tab.texts(css("#verdict")) == ["2 problems"] and tab.is_disabled("Undo")
  tab.click("Redo")
  expect tab.texts(css("#verdict")) == ["All checks pass"] and tab.is_disabled("Redo")
}

test "Undo in the middle of a stroke takes back only that stroke" {
  tab = open_tab("/")
  tab.press("e")
  drag(tab, 1, 0, 1)
  begin_drag(tab, 2, 0, 59)
  tab.press("ctrl+z")
  tab.pointer_up()
  expect idle(tab) == ["8 idle", "7 idle"]
}

test "Undo brings back a removed program with its windows" {
  tab = open_tab("/")
  tab.click("Remove Health")
  tab.click("Undo")
  expect periods(tab, 5) == "Health 11 / 10"
}

test "two tabs keep each other's changes, and neither can undo the other's" {
  (tab, other) = (open_tab("/"), open_tab("/"))
  enter(tab, "Title", "Mark II")
  enter(other, "Budget of Health", "9")
  expect tab.is_disabled("Undo") and periods(tab, 5) == "Health 11 / 9"
  other.click("Undo")
  expect tab.value("Title") == "Mark II" and periods(tab, 5) == "Health 11 / 10"
}

test "painting goes on when the browser can't save" {
  tab = open_tab("/")
  tab.set_storage_full(true)
  drag(tab, 1, 18, 18)
  drag(tab, 1, 38, 38)
  expect idle(tab)[0] == "4 idle"
}

test "the help lists each program's key" {
  tab = open_tab("/")
  tab.press("?")
  expect tab.has_text(role(:dialog), "Paint Health")
  tab.click("Close")
  expect not tab.is_visible(role(:dialog))
}

test "Ctrl+Z brings back the paint that a mistyped cycle cut off" {
  tab = open_tab("/")
  enter(tab, "Ticks in a cycle", "6")
  expect tab.is_visible("That cut off 96 painted ticks. You can undo it.")
  tab.press("ctrl+z")
  tab.press("tab")
  expect idle(tab) == ["6 idle", "7 idle"]
}

test "Undo and Redo cover the last 200 changes" {
  set_time_limit(480s)
  tab = open_tab("/")
  for limit in 101..=305 { enter(tab, "Limit, in ticks", "{limit}") }
  for (button, limit) in [("Undo", "105"), ("Redo", "305")] {
    tab.focus(button)
    for _ in 0..199 { tab.press("enter") }
    expect tab.is_enabled(button)
    tab.click(button)
    expect tab.is_disabled(button) and tab.value("Limit, in ticks") == limit
  }
}
