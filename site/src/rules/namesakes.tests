import ./examples

// The first example, with these names for its first programs.
fn text_with(names: [Str]) -> Text {
  example = examples.fly_by_wire()
  var text = json.encode(example)
  for index, name in names { text = text.replace(example.programs[index].name, name) }
  text
}

fn names_read(names: [Str]) -> List<Name>? {
  read_numbering(text_with(names)).map(it => it.programs[..names.size].map(program => program.name))
}

expect repeated_name(text_with(["Gyro", "Radio", "GYRO"])) == "GYRO"
expect repeated_name(text_with(["Écran", " écran "])) == " écran "
expect repeated_name(text_with([])) is none and repeated_name("damaged") is none

test "a later program of the same name gets a number that nobody has" {
  expect names_read(["Gyro", "gyro", "Gyro"]) == ["Gyro", "gyro (2)", "Gyro (3)"]
  expect names_read(["Gyro", "Gyro", "Gyro (2)"]) == ["Gyro", "Gyro (3)", "Gyro (2)"]
}

test "the longest name is cut to make room for its number" {
  (plain, accented) = ("x".repeat(40), "é".repeat(40))
  expect names_read([plain, plain, accented, accented])
    == [plain, "{"x".repeat(35)} (2)", accented, "{"é".repeat(17)} (2)"]
}

test "numbering changes nothing else, and doesn't mend other damage" {
  text = text_with(["Gyro", "Gyro"])
  expect read_numbering(text) == json.decode<Plan>(text_with(["Gyro", "Gyro (2)"]))
  expect read_numbering(text.replace(`"cycle":60`, `"cycle":61`)) is none
}

// The programs as they're written inside a plan's text.
fn member(programs: List<Program>) -> Text {
  whole = json.encode(Roster { programs })
  whole[1..whole.size - 1]
}

type Pick = Int where 0 <= it <= 2

test "whatever names were kept, the plan is read" (names: [Name; 3], picks: [Pick; 6]) {
  example = examples.fly_by_wire()
  renamed = List.filled_by(6, at => Program { ..example.programs[at], name: names[picks[at]] })
  text = json.encode(example).replace(member(example.programs), member(renamed))
  expect repeated_name(text) is not none and read_numbering(text)?.grid == example.grid
}
