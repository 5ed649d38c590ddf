import json
import test_tabs { BrowserTab, css, open_blank_tab, open_tab, role }
import ../rules/examples
import ../views/driving {
  delays, enter, kept, notices, periods, problems, save_elsewhere, stale_notice, tried,
}
import ../views/field_list { NumberField, name_fields, tick_fields }

with test_tabs

// Each is entered once by Enter, and once by leaving the field.
fn expect_refused(tab: BrowserTab, field: Str, texts: [Text], advice: Str) {
  before = tab.value(field)
  for text in texts {
    for key in ["enter", "tab"] {
      told = notices(tab).size
      tab.type(field, text)
      tab.press(key)
      expect notices(tab).size == told + 1 and tab.value(field) == before
    }
  }

  expect notices(tab).all(notice => notice.ends_with(advice)) and tab.is_disabled("Undo")
}

test "a number field takes just the numbers that it says it does" {
  set_time_limit(120s)
  field = each(NumberField.all)
  (least, greatest) = (field.least, field.greatest)
  tab = open_tab("/")
  wrong: List<Text> = ["{least - 1}", "{greatest + 1}", "1.5", "", "soon", "9".repeat(30)]
  expect_refused(tab, field.label, wrong, "takes a whole number from {least} to {greatest}.")
  for number in [greatest, least] {
    enter(tab, field.label, "{number}")
    tab.reload()
    expect tab.value(field.label) == "{number}"
  }
}

test "a name or a title takes just the letters that it says it does" {
  set_time_limit(120s)
  (field, name) = (each(name_fields), each("x", "é".repeat(40)))
  tab = open_tab("/")
  expect_refused(tab, field, ["", " \u{200b}", "x".repeat(41)], "has 1 to 40 letters.")
  enter(tab, field, name)
  expect kept(tab) is some(text) and text.contains("\"{name}\"")
}

test "a comma is between thousands, unless it's the reader's decimal mark" {
  (language, limit) = each(("en-US", "62500"), ("de", "40"))
  tab = open_blank_tab()
  tab.set_language(language)
  tab.visit("/")
  enter(tab, "Limit, in ticks", "62,500")
  tab.reload()
  expect tab.value("Limit, in ticks") == limit
}

test "an exact time gives the same plan as its ticks, as one Undo" {
  set_time_limit(120s)
  field = each(tick_fields)
  (tab, other) = (open_tab("/"), open_tab("/", browser: "other"))
  before = tab.value(field)
  enter(tab, field, "24.5 ms")
  enter(other, field, "49")
  expect tab.value(field) == "49" and notices(tab) == notices(other)
  expect kept(tab) is some(plan) and kept(other) == plan
  tab.click("Undo")
  expect tab.value(field) == before and tab.is_disabled("Undo")
}

test "a budget in milliseconds shows as ticks, and the keys undo it" {
  tab = open_tab("/")
  tab.click(role(:tab, "Altitude to screen"))
  enter(tab, "Budget of Displays", "3 ms")
  expect tab.value("Budget of Displays") == "6" and notices(tab) == []
  expect tried(tab) == "A change in tick 21 reaches the output after 62 ticks."
  expect tab.is_visible("All checks pass")
  tab.press("ctrl+z")
  tab.press("tab")
  expect tab.value("Budget of Displays") == "8" and tab.is_disabled("Undo")
}

test "a period in milliseconds has to be more than the offset" {
  tab = open_tab("/")
  enter(tab, "Period of Servos", "12.5ms")
  expect tab.value("Period of Servos") == "25"
  expect tried(tab) == "A change in tick 1 of cycle 2 reaches the output after 56 ticks."
  enter(tab, "Offset of Servos", "7 MS")
  expect tab.value("Offset of Servos") == "14"
  expect tried(tab) == "A change in tick 1 reaches the output after 56 ticks."
  enter(tab, "Period of Servos", "7 ms")
  expect tab.value("Period of Servos") == "25"
  expect notices(tab)
    == ["The period of Servos has to be more than its offset, which is 14. Lower the offset first."]
}

test "a budget that's rounded is checked as the ticks that it became" {
  tab = open_tab("/")
  enter(tab, "Budget of Servos", "1.9 ms")
  expect tab.value("Budget of Servos") == "4" and delays(tab)[0] == "37 / 40"
  enter(tab, "Budget of Servos", "2.25 ms")
  expect tab.value("Budget of Servos") == "5" and periods(tab, 2) == "Servos 4 / 5 4 / 5 4 / 5"
  expect notices(tab) == [
    "Budget: 1.9 ms became 4 ticks, which is 2 ms.",
    "Budget: 2.25 ms became 5 ticks, which is 2.5 ms.",
  ]
}

test "a limit in milliseconds judges its chain as its ticks would" {
  tab = open_tab("/")
  tab.click(role(:tab, "Altitude to screen"))
  enter(tab, "Limit, in ticks", "42 ms")
  expect tab.value("Limit, in ticks") == "84" and notices(tab) == []
  expect problems(tab)[1]
    == "Altitude to screen is within its limit, but relies on Displays, which fails."
  enter(tab, "Limit, in ticks", "41.6 ms")
  expect tab.value("Limit, in ticks") == "83"
  expect notices(tab) == ["Limit, in ticks: 41.6 ms became 83 ticks, which is 41.5 ms."]
  expect problems(tab)[1] == "Altitude to screen can take 84 ticks, which is 1 over its limit."
}

test "a time that rounds to what the field has is told, and leaves nothing to undo" {
  tab = open_tab("/")
  tab.type("Budget of Servos", "1.4 ms")
  tab.press(each("enter", "tab"))
  expect tab.value("Budget of Servos") == "3" and tab.is_disabled("Undo")
  expect notices(tab) == ["Budget: 1.4 ms became 3 ticks, which is 1.5 ms."]
}

test "a rounded cycle also says what it cuts off" {
  tab = open_tab("/")
  enter(tab, "Ticks in a cycle", "27.4 ms")
  expect notices(tab) == [
    "That cut off 6 painted ticks. You can undo it.",
    "Ticks in a cycle: 27.4 ms became 55 ticks, which is 27.5 ms.",
  ]
}

test "a time that can't be taken is told why, in any language, and changes nothing" {
  set_time_limit(120s)
  tab = open_blank_tab()
  tab.set_language(each("en-US", "de"))
  tab.visit("/")
  range = "“Budget” takes a whole number from 1 to 1000"
  advice = "{range}, or a time written like 12.5 ms."
  refusals: List<(Text, Text)> = [
    ("0 ms", "0 ms is 0 ticks. {range}."),
    ("600 ms", "600 ms is 1,200 ticks. {range}."),
    ("1,5 ms", "A time can't have a comma. {advice}"),
    ("1,000 ms", "A time can't have a comma. {advice}"),
    ("1.5000 ms", "A time can have one to three digits after its point. {advice}"),
    ("-1 ms", "A time can't have a sign. {advice}"),
    ("+1 ms", "A time can't have a sign. {advice}"),
    ("ms", "A time has to be in digits, with one before any point. {advice}"),
    ("2 s", "A time has to end in ms. {advice}"),
    ("1.5", "{range}."),
  ]
  for (text, reason) in refusals {
    enter(tab, "Budget of Servos", text)
    expect notices(tab).last() == reason and tab.value("Budget of Servos") == "3"
  }

  expect tab.is_disabled("Undo") and kept(tab) is none
}

test "the cores and the tick's length take no times" {
  field = each("Cores", "Tick, in µs")
  expect_refused(open_tab("/"), field, ["1 ms"], ", and not a time.")
}

test "a time goes by the tick's length when it's typed, and isn't converted later" {
  tab = open_tab("/")
  enter(tab, "Tick, in µs", "100")
  fields: List<Text> = ["Budget of Servos", "Ticks to switch", "Ticks in a cycle"]
  for at, time in ["0.7 ms", "0.3 ms", "12 ms"] { enter(tab, fields[at], time) }
  expect fields.map(field => tab.value(field)) == ["7", "3", "120"] and notices(tab) == []
  enter(tab, "Tick, in µs", "500")
  expect fields.map(field => tab.value(field)) == ["7", "3", "120"]
}

test "a tab that missed a new tick length takes no time, and tells of no rounding" {
  set_time_limit(120s)
  field = each(tick_fields)
  var theirs = examples.fly_by_wire()
  theirs.tick_length = 100
  tab = open_tab("/")
  save_elsewhere(tab, json.encode(theirs), is_heard: false)
  has_to_be_exact = field == NumberField.period.label or field == NumberField.offset.label
  enter(tab, field, if has_to_be_exact { "2 ms" } else { "1.9 ms" })
  expect kept(tab) == json.encode(theirs)
  expect notices(tab) == [stale_notice]
}

test "a phone's keyboard has letters for just the fields that take a time" {
  tab = open_tab("/")
  expect tab.attribute("Cores", "inputmode") == "numeric"
  expect tab.attribute("Tick, in µs", "inputmode") == "numeric"
  for field in tick_fields { expect tab.attribute(field, "inputmode") is none }
  tab.click("Place windows")
  for field in ["Start", "Length"] { expect tab.attribute(field, "inputmode") is none }
}

test "the hint and the help say that a time can be typed" {
  tab = open_tab("/")
  expect tab.is_visible("Type ticks, or a time such as 12.5 ms")
  tab.click("How it counts")
  for rule in [
    "also takes a time, such as 12.5 ms",
    "A budget or a switch rounds up to whole ticks, and a limit rounds down.",
    "A period or an offset that isn't a whole number of ticks is refused.",
  ] {
    expect tab.has_text(role(:dialog), rule)
  }
}

test "a budget that isn't whole ticks goes up, so a program that gets less than it fails" {
  tab = open_tab("/")
  enter(tab, "Budget of Displays", "3.2 ms")
  expect tab.value("Budget of Displays") == "7"
  expect problems(tab) == [
    "Displays is 1 tick short in the period from tick 30.",
    "Altitude to screen can take 83 ticks, which is 3 over its limit.",
  ]
  enter(tab, "Budget of Displays", "3 ms")
  expect tab.value("Budget of Displays") == "6" and tab.is_visible("All checks pass")
  expect notices(tab) == ["Budget: 3.2 ms became 7 ticks, which is 3.5 ms."]
  for time in ["0.2 ms", "0 ms", "500.001 ms"] {
    enter(tab, "Budget of Servos", time)
    expect tab.value("Budget of Servos") == "1"
  }

  expect notices(tab).last()
    == "500.001 ms rounds to 1,001 ticks. “Budget” takes a whole number from 1 to 1000."
}

test "a switch that isn't whole ticks goes up, and a limit goes down" {
  tab = open_tab("/")
  enter(tab, "Budget of Displays", "6")
  enter(tab, "Ticks to switch", "0.7 ms")
  expect tab.value("Ticks to switch") == "2" and problems(tab).size == 7
  enter(tab, "Ticks to switch", "0.2 ms")
  expect tab.value("Ticks to switch") == "1" and tab.is_visible("All checks pass")
  expect notices(tab).last() == "Ticks to switch: 0.2 ms became 1 tick, which is 0.5 ms."
  tab.click(role(:tab, "Altitude to screen"))
  for time in ["30.8 ms", "0.4 ms"] {
    enter(tab, "Limit, in ticks", time)
    expect tab.value("Limit, in ticks") == "61"
    expect problems(tab) == ["Altitude to screen can take 62 ticks, which is 1 over its limit."]
  }

  expect notices(tab).last()
    == "0.4 ms rounds to 0 ticks. “Limit, in ticks” takes a whole number from 1 to 100000."
  enter(tab, "Limit, in ticks", "31 ms")
  expect tab.value("Limit, in ticks") == "62" and tab.is_visible("All checks pass")
}

test "a period or an offset that isn't whole ticks is refused, but a cycle goes to the nearest" {
  tab = open_tab("/")
  enter(tab, "Period of Servos", "9.8 ms")
  enter(tab, "Offset of Servos", "0.2 ms")
  expect notices(tab) == [
    "9.8 ms isn't a whole number of ticks, as “Period” has to be. A tick is 500 µs, or 0.5 ms.",
    "0.2 ms isn't a whole number of ticks, as “Offset” has to be. A tick is 500 µs, or 0.5 ms.",
  ]
  expect tab.value("Period of Servos") == "20" and tab.value("Offset of Servos") == "0"
  expect tab.is_disabled("Undo")
  enter(tab, "Ticks in a cycle", "30.2 ms")
  expect tab.value("Ticks in a cycle") == "60"
  expect notices(tab).last() == "Ticks in a cycle: 30.2 ms became 60 ticks, which is 30 ms."
}
