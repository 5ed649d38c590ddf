import test_tabs { BrowserTab, css, open_tab, role }
import ../views/driving { drag, enter, idle, kept, problems }
import ../views/field_list { all_fields }

with test_tabs

fn press(tab: BrowserTab, keys: [Str]) {
  for key in keys { tab.press(key) }
}

// Each letter is a key of its own, and goes wherever the caret is.
fn type_on(tab: BrowserTab, text: Str) {
  for letter in text.chars {
    tab.press(if letter == ' ' { "space" } else { "{letter}" })
  }
}

// The browser keeps the deletion as a step of its own, which typing straight over the text doesn't.
fn retype(tab: BrowserTab, field: Str, text: Str) {
  tab.press_in(field, "ctrl+a")
  tab.press("backspace")
  type_on(tab, text)
}

test "after a refused entry, Ctrl+Z doesn't double the field" {
  tab = open_tab("/")
  retype(tab, "Budget of Servos", "0")
  press(tab, ["enter", "ctrl+z", "tab"])
  expect tab.value("Budget of Servos") == "3" and tab.is_disabled("Undo")
}

test "after an entry of what the field had, Ctrl+Z undoes the last change" {
  tab = open_tab("/")
  drag(tab, 1, 18, 18)
  enter(tab, "Budget of Servos", "3")
  tab.press("ctrl+z")
  expect idle(tab)[0] == "6 idle" and tab.value("Budget of Servos") == "3"
}

test "after an entry that leaves a limit as it was, Ctrl+Z undoes the limit's last change" {
  set_time_limit(120s)
  tab = open_tab("/")
  enter(tab, "Budget of Displays", "6")
  tab.click(role(:tab, "Altitude to screen"))
  enter(tab, "Limit, in ticks", "60")
  retype(tab, "Limit, in ticks", each("30,5 ms", "", "30.1 ms"))
  press(tab, ["enter", "ctrl+z", "tab"])
  expect tab.value("Limit, in ticks") == "80" and tab.value("Budget of Displays") == "6"
  tab.click("Redo")
  expect tab.value("Limit, in ticks") == "60"
  expect problems(tab) == ["Altitude to screen can take 62 ticks, which is 2 over its limit."]
}

// A program's fields are labeled by its name, so this goes by the focus.
const focused = css("input:focus")

test "whatever was entered in any field, Ctrl+Z then does what Undo does" {
  set_time_limit(120s)
  field = each(all_fields)
  tab = open_tab("/")
  drag(tab, 1, 18, 18)
  tab.focus(field)
  old_text = tab.value(field)
  for text in ["", "\u{200b}", "{old_text}", "7"] {
    tab.press("ctrl+a")
    tab.press("backspace")
    if not text.is_empty() { tab.paste(focused, text) }
    tab.press("enter")
    entered = kept(tab)
    tab.press("ctrl+z")
    undone = kept(tab)
    expect tab.value(focused) == old_text
    for button in ["Redo", "Undo"] {
      tab.click(button)
      expect kept(tab) == if button == "Redo" { entered } else { undone }
    }

    tab.click("Redo")
    if text != "7" { tab.focus(field) }
  }
}

// What may come between an entry and the next typing.
type Move = stay | next_field | form

test "however often typing is undone or redone, no field saves what wasn't entered" {
  set_time_limit(120s)
  (first_entry, move) = (each("x", "40", "50"), each(Move.all))
  tab = open_tab("/")
  retype(tab, "Limit, in ticks", first_entry)
  tab.press("enter")
  (entered, limit) = (kept(tab), tab.value("Limit, in ticks"))
  match move {
    :stay => press(tab, ["ctrl+y"])
    :next_field => tab.focus("Budget of Servos")
    :form => {
      tab.click("Place windows")
      tab.focus("Start")
    }
  }

  before = tab.value(focused)
  type_on(tab, "1")
  for _ in 0..4 {
    tab.press("ctrl+z")
    expect tab.value(focused) == before and tab.value(css(".limit input")) == limit
  }

  press(tab, ["escape", "tab"])
  expect kept(tab) == entered
}

test "until it's entered, typing is undone and redone, and the plan is left alone" {
  tab = open_tab("/")
  drag(tab, 1, 18, 18)
  retype(tab, "Budget of Servos", "12")
  for _ in 0..3 { tab.press("ctrl+z") }
  expect tab.value("Budget of Servos") == "3" and idle(tab)[0] == "5 idle"
  for _ in 0..3 { tab.press("ctrl+shift+z") }
  expect tab.value("Budget of Servos") == "12" and tab.is_disabled("Redo")
  press(tab, ["enter", "ctrl+z"])
  expect tab.value("Budget of Servos") == "3" and idle(tab)[0] == "5 idle"
}

test "typing that went with its field doesn't keep Ctrl+Z from the plan" {
  (tab, other) = (open_tab("/"), open_tab("/"))
  tab.type("Limit, in ticks", "500")
  other.click("Remove this chain")
  drag(tab, 1, 18, 18)
  tab.press_in("Title", "ctrl+z")
  expect idle(tab)[0] == "6 idle"
}

test "in the form, typing can still be undone after its field has been left" {
  tab = open_tab("/")
  tab.click("Place windows")
  retype(tab, "Start", "18")
  tab.press("tab")
  expect tab.value("Start") == "18"
  for _ in 0..3 { tab.press("ctrl+z") }
  expect tab.value("Start") == "0"
}
