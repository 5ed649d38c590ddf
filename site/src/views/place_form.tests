import json
import test_tabs { BrowserTab, css, open_tab, role, wait }
import ../rules/examples
import ./driving {
  delays, enter, idle, kept, notices, problems, save_elsewhere, start_afresh, tried,
}

with test_tabs

fn is_open(tab: BrowserTab) -> Bool { tab.is_visible(role(:dialog)) }

fn refusals(tab: BrowserTab) -> List<Text> { tab.texts(css("dialog [role=alert]")) }

fn values(tab: BrowserTab) -> (Text, Text, Bool) {
  (tab.value("Start"), tab.value("Length"), tab.is_checked("In every period"))
}

fn fill(tab: BrowserTab, program: Str, core: Int, start: Str, length: Str) {
  tab.click("Place windows")
  tab.type("Program", program)
  tab.type("Core", "Core {core}")
  tab.type("Start", start)
  tab.type("Length", length)
}

// The start and the length of each of a program's rows in the table.
fn windows(tab: BrowserTab, program: Int) -> List<Text> {
  rows = "#windows tbody tr:has([data-program='{program}'])"
  (starts, lengths) =
    (tab.texts(css("{rows} > :nth-child(3)")), tab.texts(css("{rows} > :nth-child(4)")))
  List.filled_by(starts.size, at => "{starts[at]}+{lengths[at]}")
}

test "a window is placed in every period, across the end too, as one step for Undo" {
  set_time_limit(120s)
  tab = open_tab("/")
  start_afresh(tab)
  expect tab.is_disabled("Place windows")
  enter(tab, "Ticks in a cycle", "1000")
  enter(tab, "Ticks to switch", "2")
  tab.click("Add a program")
  enter(tab, "Period of Program 1", "125")
  enter(tab, "Budget of Program 1", "40")
  for target in ["Add a chain", "Add a step", role(:menuitem, "Program 1"), "Place windows"] {
    tab.click(target)
  }

  expect values(tab) == ("0", "42", false)
  tab.type("Start", "100")
  for target in ["In every period", "Place"] { tab.click(target) }
  placed = List.filled_by(8, number => "{100 + 125 * number}+42")
  expect not is_open(tab) and windows(tab, 0) == placed and idle(tab) == ["664 idle", "1000 idle"]
  expect tab.texts(css("#windows tr:has(.badge) > :nth-child(3)")) == ["975"]
  expect tab.texts(css(".period")) == List.filled(8, "40 / 40")
  expect tried(tab) == "A change in tick 0 reaches the output after 250 ticks."
  enter(tab, "Offset of Program 1", "100")
  expect tried(tab) == "A change in tick 102 reaches the output after 165 ticks."
  tab.click("Undo")
  expect tab.value("Offset of Program 1") == "0" and windows(tab, 0) == placed
  tab.click("Undo")
  expect windows(tab, 0) == [] and tab.texts(css(".step")) == ["Program 1"]
}

test "another program's tick refuses it all, a program's own join up, and a clash is allowed" {
  tab = open_tab("/")
  fill(tab, "Displays", 2, "23", "4")
  for target in ["In every period", "Place"] { tab.click(target) }
  expect refusals(tab) == ["Nothing was placed, since Health has tick 26 of core 2."]
  expect values(tab) == ("23", "4", true) and kept(tab) is none
  tab.type("Length", "3")
  tab.click("Place")
  expect windows(tab, 4) == ["16+10", "46+10"] and tab.is_visible("All checks pass")
  tab.click(role(:tab, "Altitude to screen"))
  expect tried(tab) == "A change in tick 21 reaches the output after 64 ticks."
  fill(tab, "Health", 1, "58", "2")
  expect refusals(tab) == []
  tab.click("Place")
  expect problems(tab) == ["Health is on two cores at once, at ticks 58–59."]
  for _ in 0..2 { tab.click("Undo") }
  expect windows(tab, 4) == ["16+9", "46+7"] and tab.is_disabled("Undo")
}

test "a period that doesn't divide the cycle can be placed once, but not in every period" {
  tab = open_tab("/")
  enter(tab, "Period of Servos", "25")
  fill(tab, "Servos", 1, "18", "2")
  for target in ["In every period", "Place"] { tab.click(target) }
  expect refusals(tab) == [
    "Servos can't be placed in every period, since its period of 25 doesn't divide the cycle of 60.",
  ]
  for target in ["In every period", "Place"] { tab.click(target) }
  expect windows(tab, 2) == ["13+7", "33+5", "53+5"]
}

test "a bad number is told its range, and a length over the period is refused" {
  tab = open_tab("/")
  (bad_start, bad_length) =
    ("“Start” takes a whole number from 0 to 59.", "“Length” takes a whole number from 1 to 60.")

  fill(tab, "Servos", 1, "0", "1")
  tab.click("In every period")
  attempts: List<(Text, Text, List<Text>)> = [
    ("60", "5", [bad_start]),
    ("13", "0", [bad_length]),
    ("-1", "61", [bad_start, bad_length]),
    ("1.5", "", [bad_start, bad_length]),
    (
      "13",
      "21",
      ["Servos can't have 21 ticks in every period, since that's over its period of 20."],
    ),
    ("59", "20", ["Nothing was placed, since Air data has tick 0 of core 1."]),
  ]
  for (start, length, expected) in attempts {
    tab.type("Start", start)
    enter(tab, "Length", length)
    expect refusals(tab) == expected and values(tab) == (start, length, true)
  }

  tab.click("Cancel")
  expect tab.is_disabled("Undo")
}

test "a start and a length may be times, and one notice tells of both" {
  tab = open_tab("/")
  fill(tab, "Displays", 2, "29.8 ms", "1.1 ms")
  tab.click("Place")
  expect refusals(tab) == ["29.8 ms rounds to 60 ticks. “Start” takes a whole number from 0 to 59."]
  expect values(tab) == ("29.8 ms", "1.1 ms", false) and notices(tab) == []
  enter(tab, "Start", "26.4 ms")
  expect notices(tab) == [
    "Start: 26.4 ms became 53 ticks, which is 26.5 ms. Length: 1.1 ms became 2 ticks, which is 1 ms.",
  ]
  expect windows(tab, 4) == ["16+9", "46+9"] and tab.is_visible("All checks pass")
  tab.click("Undo")
  expect windows(tab, 4) == ["16+9", "46+7"] and tab.is_disabled("Undo")
}

test "the form tells of no rounding if it's refused, or if its times are exact" {
  tab = open_tab("/")
  enter(tab, "Tick, in µs", "100")
  fill(tab, "Servos", 1, "1,8 ms", "0,2 ms")
  tab.click("Place")
  expect refusals(tab) == [
    "A time can't have a comma. “Start” takes a whole number from 0 to 59, or a time written like 12.5 ms.",
    "A time can't have a comma. “Length” takes a whole number from 1 to 60, or a time written like 12.5 ms.",
  ]
  tab.type("Start", "1.8 ms")
  enter(tab, "Length", "0.25 ms")
  expect refusals(tab) == ["Nothing was placed, since Air data has tick 20 of core 1."]
  enter(tab, "Length", "0.2 ms")
  expect windows(tab, 2) == ["13+7", "33+5", "53+5"] and notices(tab) == []
}

test "the suggested length follows the program, up to the cycle, until one is typed" {
  tab = open_tab("/")
  enter(tab, "Budget of Health", "60")
  for target in ["Paint Displays", "Place windows"] { tab.click(target) }
  expect tab.value("Length") == "9"
  for (program, length) in [("Health", "60"), ("Servos", "4")] {
    tab.type("Program", program)
    expect tab.value("Length") == length
  }

  tab.type("Length", "2")
  tab.type("Program", "Health")
  expect tab.value("Length") == "2"
}

test "Cancel and Escape change nothing, and the form starts afresh" {
  tab = open_tab("/")
  fill(tab, "Servos", 1, "18", "2")
  if each(true, false) { tab.click("Cancel") } else { tab.press("escape") }
  expect not is_open(tab) and tab.is_disabled("Undo") and tab.is_focused("Place windows")
  tab.click("Place windows")
  expect values(tab) == ("0", "5", false)
}

test "the keys alone can place windows" {
  tab = open_tab("/")
  tab.press_in("Place windows", "enter")
  for field in ["Program", "Core", "Start", "Length", "In every period"] {
    expect tab.is_focused(field)
    if field == "Start" { tab.type(field, "18") }
    if field == "Length" { tab.type(field, "1") }
    if field == "In every period" { tab.press("space") }
    tab.press("tab")
  }

  tab.press("enter")
  expect idle(tab)[0] == "3 idle" and tab.is_focused("Place windows")
  tab.press("ctrl+z")
  expect idle(tab)[0] == "6 idle"
}

const servos_33 = "Edit Servos from tick 33 of core 1"

test "a window is moved or removed with its repeats or alone, each as one step for Undo" {
  set_time_limit(120s)
  tab = open_tab("/")
  tab.click(servos_33)
  expect values(tab) == ("33", "5", true) and tab.is_disabled("Program")
  enter(tab, "Start", "36")
  expect refusals(tab) == ["Nothing was placed, since Air data has tick 0 of core 1."]
  expect windows(tab, 2) == ["13+5", "33+5", "53+5"]
  enter(tab, "Start", "35")
  expect windows(tab, 2) == ["15+5", "35+5", "55+5"] and delays(tab)[0] == "38 / 40"
  for target in ["Undo", servos_33, "In every period"] { tab.click(target) }
  enter(tab, "Start", "35")
  expect windows(tab, 2) == ["13+5", "35+5", "53+5"]
  for target in ["Undo", servos_33, "Remove"] { tab.click(target) }
  expect windows(tab, 2) == [] and tab.count(css("#windows tbody tr")) == 12
  tab.click("Undo")
  expect windows(tab, 2) == ["13+5", "33+5", "53+5"] and tab.is_disabled("Undo")
}

test "the box isn't ticked if a period has no repeat, and ticking it evens them out" {
  tab = open_tab("/")
  tab.click("Edit Displays from tick 16 of core 2")
  expect values(tab) == ("16", "9", false)
  for target in ["In every period", "Place"] { tab.click(target) }
  expect windows(tab, 4) == ["16+9", "46+9"] and tab.is_visible("All checks pass")
}

test "Remove frees the window that was opened, whatever the fields say" {
  tab = open_tab("/")
  for target in [servos_33, "In every period"] { tab.click(target) }
  for (field, text) in [("Core", "Core 2"), ("Start", "13"), ("Length", "soon")] {
    tab.type(field, text)
  }

  tab.click("Remove")
  expect windows(tab, 2) == ["13+5", "53+5"] and idle(tab) == ["11 idle", "7 idle"]
}

test "a window across the end can go to another core, and its offset stays" {
  tab = open_tab("/")
  enter(tab, "Cores", "3")
  enter(tab, "Offset of Health", "7")
  tab.click("Edit Health from tick 57 of core 2")
  expect values(tab) == ("57", "6", false)
  tab.type("Core", "Core 3")
  enter(tab, "Start", "59")
  expect windows(tab, 5) == ["26+7", "59+6"] and idle(tab) == ["6 idle", "13 idle", "54 idle"]
  expect tab.value("Offset of Health") == "7"
}

test "placing a window where it already is leaves nothing to undo" {
  tab = open_tab("/")
  for target in [servos_33, "Place"] { tab.click(target) }
  expect not is_open(tab) and tab.is_disabled("Undo") and tab.is_focused(servos_33)
}

test "the keys stay in the table when the edited row has gone" {
  tab = open_tab("/")
  tab.press_in(servos_33, "enter")
  if each(true, false) { enter(tab, "Start", "35") } else { tab.press_in("Remove", "enter") }
  expect tab.count(css("#windows:focus-within")) == 1
  tab.press("ctrl+z")
  expect windows(tab, 2) == ["13+5", "33+5", "53+5"]
}

const stale = "The plan has changed since this form was opened, so your change wasn't made. Cancel to see the latest."

test "once another tab has saved, the form changes nothing, however often it's tried" {
  set_time_limit(120s)
  theirs = json.encode(each(examples.blank(), examples.hidden_faults()))
  (opener, button) = each(("Place windows", "Place"), (servos_33, "Place"), (servos_33, "Remove"))
  tab = open_tab("/")
  tab.click(opener)
  tab.type("Start", "18")
  tab.type("Length", "2")
  save_elsewhere(tab, theirs, is_heard: each(true, false))
  for _ in 0..2 {
    tab.click(button)
    expect refusals(tab) == [stale] and (tab.value("Start"), tab.value("Length")) == ("18", "2")
    expect kept(tab) == theirs
    wait(1s)  // Any sooner, and the two would be a double click.
  }
}

test "of two tabs that want the same ticks, only the first gets them" {
  (tab, other) = (open_tab("/"), open_tab("/"))
  fill(tab, "Servos", 1, "18", "2")
  fill(other, "Health", 1, "19", "1")
  for it in [other, tab] { it.click("Place") }
  expect refusals(tab) == [stale]
  tab.click("Cancel")
  fill(tab, "Servos", 1, "18", "2")
  tab.click("Place")
  expect refusals(tab) == ["Nothing was placed, since Health has tick 19 of core 1."]
}

test "Edit is in view on a phone, and the form fits it, even with the widest name" {
  set_time_limit(120s)
  name = "W".repeat(40)
  tab = open_tab("/")
  enter(tab, "Name of Servos", name)
  tab.resize(360, 740)
  edit_button = "Edit {name} from tick 33 of core 1"
  expect is_on_a_phone(tab, "[aria-label='{edit_button}']")
  tab.click(edit_button)
  enter(tab, "Length", "21")
  expect refusals(tab).size == 1 and not tab.overflows_horizontally(role(:dialog))
  expect is_on_a_phone(tab, "dialog")
}

fn is_on_a_phone(tab: BrowserTab, selector: Str) -> Bool {
  box = tab.bounding_box(css(selector))
  box.x >= 0.0 and box.x + box.width <= 360.0
}
