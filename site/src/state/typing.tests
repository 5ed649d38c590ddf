import test_tabs { BrowserTab, css, open_tab, role }
import ../views/driving { drag, enter, idle, problems }

with test_tabs

fn press(tab: BrowserTab, keys: [Str]) {
  for key in keys { tab.press(key) }
}

// Each letter is a key of its own, and goes wherever the caret is.
fn type_on(tab: BrowserTab, text: Str) {
  for letter in text.chars {
    tab.press(if letter == ' ' { "space" } else { "{letter}" })
  }
}

// The browser keeps the deletion as a step of its own, which typing straight over the text doesn't.
fn retype(tab: BrowserTab, field: Str, text: Str) {
  tab.press_in(field, "ctrl+a")
  tab.press("backspace")
  type_on(tab, text)
}

test "after a refused entry, Ctrl+Z doesn't double the field" {
  tab = open_tab("/")
  retype(tab, "Budget of Servos", "0")
  press(tab, ["enter", "ctrl+z", "tab"])
  expect tab.value("Budget of Servos") == "3" and tab.is_disabled("Undo")
}

test "after an entry of what the field had, Ctrl+Z undoes the last change" {
  tab = open_tab("/")
  drag(tab, 1, 18, 18)
  enter(tab, "Budget of Servos", "3")
  tab.press("ctrl+z")
  expect idle(tab)[0] == "6 idle" and tab.value("Budget of Servos") == "3"
}

test "after an entry that leaves a limit as it was, Ctrl+Z undoes the limit's last change" {
  set_time_limit(120s)
  tab = open_tab("/")
  enter(tab, "Budget of Displays", "6")
  tab.click(role(:tab, "Altitude to screen"))
  enter(tab, "Limit, in ticks", "60")
  retype(tab, "Limit, in ticks", each("30,5 ms", "", "30.1 ms"))
  press(tab, ["enter", "ctrl+z", "tab"])
  expect tab.value("Limit, in ticks") == "80" and tab.value("Budget of Displays") == "6"
  tab.click("Redo")
  expect tab.value("Limit, in ticks") == "60"
  expect problems(tab) == ["Altitude to screen can take 62 ticks, which is 2 over its limit."]
}
