import test_tabs { BrowserTab, css, open_blank_tab, open_tab }
import ../views/driving { enter, notices }

with test_tabs

table NumberField | label: Str         | least: Int | greatest: Int {
  cycle           | "Ticks in a cycle" | 1          | 1000
  tick_length     | "Tick, in µs"      | 1          | 1_000_000
  cores           | "Cores"            | 1          | 8
  switch_cost     | "Ticks to switch"  | 0          | 50
  period          | "Period of Health" | 1          | 1000
  budget          | "Budget of Health" | 1          | 1000
  offset          | "Offset of Health" | 0          | 59
  limit           | "Limit, in ticks"  | 1          | 100_000
}

const name_fields: List<Text> = ["Title", "Name of Health", "Chain name"]

test "the tests here try every field that can be typed in" {
  tab = open_tab("/")

  // Five more programs have the four fields that Health has.
  expect tab.count(css("input:not([type])")) == NumberField.all.size + name_fields.size + 5 * 4
}

// Each is entered once by Enter, and once by leaving the field.
fn expect_refused(tab: BrowserTab, field: Str, texts: [Text], advice: Str) {
  before = tab.value(field)
  for text in texts {
    for key in ["enter", "tab"] {
      told = notices(tab).size
      tab.type(field, text)
      tab.press(key)
      expect notices(tab).size == told + 1 and tab.value(field) == before
    }
  }

  expect notices(tab).all(notice => notice.ends_with(advice)) and tab.is_disabled("Undo")
}

test "a number field takes just the numbers that it says it does" {
  set_time_limit(120s)
  field = each(NumberField.all)
  (least, greatest) = (field.least, field.greatest)
  tab = open_tab("/")
  wrong: List<Text> = ["{least - 1}", "{greatest + 1}", "1.5", "", "soon", "9".repeat(30)]
  expect_refused(tab, field.label, wrong, "takes a whole number from {least} to {greatest}.")
  for number in [greatest, least] {
    enter(tab, field.label, "{number}")
    tab.reload()
    expect tab.value(field.label) == "{number}"
  }
}

test "a name or a title takes just the letters that it says it does" {
  set_time_limit(120s)
  (field, name) = (each(name_fields), each("x", "é".repeat(40)))
  tab = open_tab("/")
  expect_refused(tab, field, ["", " \u{200b}", "x".repeat(41)], "has 1 to 40 letters.")
  enter(tab, field, name)
  expect tab.stored(:unsent, "plan") is some(text) and text.contains("\"{name}\"")
}

test "a comma is between thousands, unless it's the reader's decimal mark" {
  (language, limit) = each(("en-US", "62500"), ("de", "40"))
  tab = open_blank_tab()
  tab.set_language(language)
  tab.visit("/")
  enter(tab, "Limit, in ticks", "62,500")
  tab.reload()
  expect tab.value("Limit, in ticks") == limit
}
