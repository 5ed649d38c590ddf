// The plan's fields by their labels, for the tests that try each one. Health stands for every
// program.
import test_tabs { css, open_tab }

pub table NumberField | label: Str         | least: Int | greatest: Int {
  cycle               | "Ticks in a cycle" | 1          | 1000
  tick_length         | "Tick, in µs"      | 1          | 1_000_000
  cores               | "Cores"            | 1          | 8
  switch_cost         | "Ticks to switch"  | 0          | 50
  period              | "Period of Health" | 1          | 1000
  budget              | "Budget of Health" | 1          | 1000
  offset              | "Offset of Health" | 0          | 59
  limit               | "Limit, in ticks"  | 1          | 100_000
}

pub const tick_fields: List<Text> =
  NumberField.all.filter(it => it is not (:tick_length | :cores)).map(it => "{it.label}")

pub const name_fields: List<Text> = ["Title", "Name of Health", "Chain name"]
pub const all_fields: List<Text> = name_fields + NumberField.all.map(it => "{it.label}")

test "the list has every field that can be typed in" with test_tabs {
  tab = open_tab("/")
  expect all_fields.all(field => tab.count(field) == 1)
    and Set.of(all_fields).size == all_fields.size

  // Five more programs have the four fields that Health has.
  expect tab.count(css("input:not([type])")) == all_fields.size + 5 * 4
}
