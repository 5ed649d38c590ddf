import test_tabs { BrowserTab, css, open_tab }
import ./driving { delays, drag, enter, extents, idle, notices, periods, problems, tried }

with test_tabs

test "a dearer switch comes off every window" {
  tab = open_tab("/")
  enter(tab, "Ticks to switch", "2")
  expect periods(tab, 2) == "Servos 3 / 3 3 / 3 3 / 3" and periods(tab, 5) == "Health 9 / 10"
}

test "a period that drifts is shown in the cycle where it's leanest" {
  tab = open_tab("/")
  enter(tab, "Period of Health", "40")
  enter(tab, "Budget of Health", "6")

  // Health works at 58 to 2 and at 27 to 32, so its periods from 0, 40 and 80 grant 9, 5 and 8.
  expect periods(tab, 5) == "Health cycle 1 of 2 9 / 6 5 / 6"

  // Displays works at 17 to 24 and at 47 to 52. Its periods grant 8, 14, 6 and 14.
  enter(tab, "Period of Displays", "45")
  expect periods(tab, 4) == "Displays cycle 2 of 3 14 / 8 6 / 8"
  expect extents(tab, ".periods[data-program='4'] .track", ".period") == [(0, 30), (30, 60)]
}

test "an entry that makes no sense changes nothing" {
  tab = open_tab("/")
  for text in ["0", "", "2.5", "1001", "soon"] {
    tab.type("Budget of Health", text)
    tab.press("tab")
    expect periods(tab, 5) == "Health 11 / 10" and tab.value("Budget of Health") == "10"
  }

  for name in [" ", "servos"] {
    tab.type("Name of Health", name)
    tab.press("tab")
    expect tab.value("Name of Health") == "Health"
  }

  expect tab.is_visible("There's already a program called servos.")
}

test "a refused entry is told what's allowed" {
  tab = open_tab("/")
  for (field, text, advice) in [
    ("Budget of Servos", "4.5", "“Budget” takes a whole number from 1 to 1000."),
    ("Cores", "9", "“Cores” takes a whole number from 1 to 8."),
    ("Ticks to switch", "51", "“Ticks to switch” takes a whole number from 0 to 50."),
    ("Limit, in ticks", "0", "“Limit, in ticks” takes a whole number from 1 to 100000."),
    ("Name of Servos", "", "A name has 1 to 40 letters."),
  ] {
    enter(tab, field, text)
    expect notices(tab).last() == advice
  }

  expect tab.value("Budget of Servos") == "3" and tab.is_disabled("Undo")
}

test "a new program is ready to name and to paint" {
  tab = open_tab("/")
  tab.click("Add a program")
  expect tab.is_focused("Name of Program 7")
  tab.type("Name of Program 7", "Radio")
  drag(tab, 2, 53, 56)
  expect periods(tab, 6) == "Radio 3 / 3"
}

test "there can be twelve programs" {
  tab = open_tab("/")
  for _ in 0..6 { tab.click("Add a program") }
  expect tab.is_disabled("Add a program")
}

test "removing the program that's on the brush puts the brush down" {
  tab = open_tab("/")
  for target in ["Paint Health", "Remove Health"] { tab.click(target) }
  drag(tab, 2, 26, 30)
  expect idle(tab) == ["6 idle", "20 idle"]
}

test "a program that's a step of a chain isn't removed, but any other is" {
  tab = open_tab("/")
  for target in ["Remove Displays", "Remove Air data"] { tab.click(target) }
  expect notices(tab) == [
    "Displays wasn't removed, since it's in “Altitude to screen”. Remove those steps first.",
    "Air data wasn't removed, since it's in “Gust to elevator” and “Altitude to screen”. Remove those steps first.",
  ]
  expect delays(tab) == ["36 / 40", "84 / 80"] and problems(tab).size == 2
  expect tab.is_disabled("Undo") and tab.count(css("#windows tbody tr")) == 15
  tab.click("Remove Health")
  expect notices(tab).last() == "Removed Health. You can undo it."
  expect tab.count(css("#windows tbody tr")) == 13 and problems(tab).size == 2
}

test "a program can be removed once its step has been" {
  tab = open_tab("/")
  for target in ["Show this chain", "Remove step 3"] { tab.click(target) }
  expect tab.is_visible("A change in tick 21 reaches the output after 55 ticks.")
  tab.click("Remove Displays")
  expect delays(tab) == ["36 / 40", "55 / 80"] and tab.is_visible("All checks pass")
}

test "shrinking the computer says what it cuts off" {
  tab = open_tab("/")
  enter(tab, "Ticks in a cycle", "55")
  expect tab.is_visible("That cut off 6 painted ticks. You can undo it.")
  enter(tab, "Cores", "3")
  expect idle(tab) == ["4 idle", "5 idle", "55 idle"]
}

test "a program can't take a name that reads like another's" {
  tab = open_tab("/")
  for name in ["Air  data", "A\u{200b}ir data"] {
    enter(tab, "Name of Servos", name)
    expect tab.value("Name of Servos") == "Servos"
  }

  expect notices(tab).size == 2 and tab.is_disabled("Undo")
}

test "two tabs can't give two programs one name" {
  (tab, other) = (open_tab("/"), open_tab("/"))
  tab.type("Name of Health", "Radio")
  enter(other, "Name of Servos", "radio")
  tab.press("enter")
  expect tab.is_visible("There's already a program called Radio.")
  expect other.value("Name of Health") == "Health" and tab.value("Name of radio") == "radio"
}

test "an offset moves the periods, and one across the end is drawn at both ends" {
  tab = open_tab("/")
  enter(tab, "Offset of Displays", "20")
  expect periods(tab, 4) == "Displays 6 / 8 8 / 8 6 / 8"
  expect extents(tab, ".periods[data-program='4'] .track", ".period")
    == [(0, 20), (20, 50), (50, 60)]
  expect extents(tab, ".periods[data-program='4'] .track", ".short") == [(0, 20), (50, 60)]
  expect problems(tab)[0] == "Displays is 2 ticks short in the period from tick 50."
  tab.click("Show this chain")
  expect tried(tab) == "A change in tick 1 reaches the output after 109 ticks."
  expect tab.texts(css(".hop"))[2] == "Displays wait 34, run 30"
  tab.click("Paint the missing ticks")
  expect periods(tab, 4) == "Displays 8 / 8 8 / 8 8 / 8"
  expect not problems(tab).any(problem => problem.starts_with("Displays"))
}

test "a period that drifts does so from its offset" {
  tab = open_tab("/")
  enter(tab, "Period of Servos", "25")
  expect tried(tab) == "A change in tick 1 of cycle 2 reaches the output after 56 ticks."
  enter(tab, "Offset of Servos", "14")
  expect tried(tab) == "A change in tick 1 reaches the output after 56 ticks."
  expect not problems(tab).any(problem => problem.starts_with("Servos"))
}

test "an offset has to be less than its period, whichever of them is changed" {
  tab = open_tab("/")
  enter(tab, "Offset of Servos", "20")
  expect notices(tab) == ["“Offset” takes a whole number from 0 to 19."]
  enter(tab, "Offset of Servos", "13")
  expect delays(tab) == ["36 / 40", "84 / 80"]
  enter(tab, "Period of Servos", "13")
  expect notices(tab).last()
    == "The period of Servos has to be more than its offset, which is 13. Lower the offset first."
  expect tab.value("Period of Servos") == "20" and tab.value("Offset of Servos") == "13"
  enter(tab, "Period of Servos", "14")
  expect tab.value("Period of Servos") == "14" and tab.value("Offset of Servos") == "13"
}

test "a time is all in view while it's typed, and moves no other control" {
  tab = open_tab("/")
  tab.resize(360, 740)
  before = ["Period of Servos", "Remove Servos"].map(target => tab.bounding_box(target).x)
  tab.type("Budget of Servos", "112.125 ms")
  expect tab.bounding_box("Budget of Servos").width > 75.0
  expect ["Period of Servos", "Remove Servos"].map(target => tab.bounding_box(target).x) == before
}

test "a new program gets a free name and color, and a twentieth of the cycle, rounded up" {
  tab = open_tab("/")
  color_of_health = color_of(tab, "Health")
  enter(tab, "Ticks in a cycle", "61")
  tab.click("Remove Health")
  enter(tab, "Name of Servos", "Program 6")
  tab.click("Add a program")
  expect ["Period", "Budget", "Offset"].map(field => tab.value("{field} of Program 7"))
    == ["61", "4", "0"]
  expect color_of(tab, "Program 7") == color_of_health
}

// style.css gives a hue to each value of `data-program`.
fn color_of(tab: BrowserTab, program: Str) -> Text {
  tab.attribute("Paint {program}", "data-program") else panic("a brush has a color")
}
