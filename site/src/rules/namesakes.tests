import ./examples
import ./random_plans { random_plan }

// The first example, with these names for its first programs.
fn text_with(names: [Str]) -> Text {
  example = examples.fly_by_wire()
  var text = json.encode(example)
  for index, name in names { text = text.replace(example.programs[index].name, name) }
  text
}

fn names_read(names: [Str]) -> List<Name>? {
  read_plan(text_with(names)).map(it => it.programs[..names.size].map(program => program.name))
}

expect read_numbering("damaged") is none

// If a Plan gets another field, a Written has to as well.
expect json.try_decode<Written>(text_with([])).map(it => json.encode(it)) == text_with([])

test "a plan with no namesakes is read as it was saved" (seed: u32, tick_length: Microseconds) {
  var source = random_plan(seed)
  source.tick_length = tick_length
  expect read_numbering(json.encode(source)) == Reading { plan: source, renamings: [] }
}

test "a later program of the same name gets a number that nobody has" {
  expect names_read(["Gyro", "gyro", "Gyro"]) == ["Gyro", "gyro (2)", "Gyro (3)"]
  expect names_read(["Gyro", "Gyro", "Gyro (2)"]) == ["Gyro", "Gyro (3)", "Gyro (2)"]
  expect names_read(["Écran", " écran "]) == ["Écran", " écran  (2)"]
  expect names_read(["A b", "A  b", "A\u{200b} b"]) == ["A b", "A  b (2)", "A\u{200b} b (3)"]
}

test "a chain keeps a name that a program has" {
  expect read_numbering(text_with(["Gust to elevator"]))?.renamings == []
}

test "the longest name is cut to make room for its number" {
  (plain, accented) = ("x".repeat(40), "é".repeat(40))
  expect names_read([plain, plain, accented, accented])
    == [plain, "{"x".repeat(36)} (2)", accented, "{"é".repeat(36)} (2)"]
  expect numbered(plain, List.filled_by(8, at => "{"x".repeat(36)} ({at + 2})"))
    == "{"x".repeat(35)} (10)"
}

test "numbering changes nothing else, and doesn't mend other damage" {
  text = text_with(["Gyro", "Gyro"])
  expect read_plan(text) == json.decode<Plan>(text_with(["Gyro", "Gyro (2)"]))
  expect read_plan(text.replace(`"cycle":60`, `"cycle":61`)) is none
}

test "what a plan's own reader lets through, or refuses, is the same with namesakes" {
  extra = each(
    "",
    `"programs":[],`,
    `"title":"Twice",`,
    `"rest":7,`,
    `"note":1,"note":2,`,
    `"note":1e999,`,
    `"note":"\ud800",`,
    `"note":{"chains":[null]},`,
    `"switch_cost":null,`,
    `"programs":null,`,
    `"tick\u005flength":7,`,
  )

  grid = `"grid":{"cycle":1,"cores":[[null]]}`
  text =
    `{"title":"T",` + extra + grid + `,"chains":[{"name":"A","limit":1},{"name":"?","limit":2}]}`
  expect read_plan(text.replace("?", "A")) == json.try_decode<Plan>(text.replace("?", "A (2)"))
}

// The first example's text, with these names for its six programs and then its two chains.
fn example_named(names: [Name]) -> Text {
  var example = json.decode<Written>(json.encode(examples.fly_by_wire())) catch e { panic("{e}") }
  for at, name in names[..6] { example.programs[at].name = copy name }
  for at, name in names[6..] { example.chains[at].name = copy name }
  json.encode(example)
}

// Each name is kept unless an earlier one was the same, and no two that are read are the same.
fn expect_told_apart(written: [Name], found: [Name]) {
  for at, name in written {
    expect (found[at] == name) == not written[..at].any(earlier => is_same_name(earlier, name))
    expect not found[..at].any(earlier => is_same_name(earlier, found[at]))
  }
}

type Pick = Int where 0 <= it <= 4

test "whatever names were kept, the plan is read, and only namesakes change" (
  names: [Name; 3],
  picks: [Pick; 8],
) {
  stem = names[0].first_chars(36)
  choices: List<Name> = [
    names[0],
    names[1],
    names[2],
    "{stem} (2)",
    "{stem}\u{200b} (3)".first_chars(40),
  ]
  written = picks.map(pick => choices[pick])
  reading = read_numbering(example_named(written)) else panic("it wasn't read")
  found = reading.plan.programs.map(it => it.name) + reading.plan.chains.map(it => it.name)
  expect json.encode(reading.plan) == example_named(found)
  expect_told_apart(written[..6], found[..6])
  expect_told_apart(written[6..], found[6..])
  expect reading.renamings.map(it => (it.from, it.to))
    == List.filled_by(8, at => (written[at], found[at])).filter(((from, to)) => from != to)
}
