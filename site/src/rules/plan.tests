import ./examples

test "a removed program leaves no paint, and frees its id" {
  var edited = examples.fly_by_wire()
  expect edited.grid.painted_ticks() == 107 and edited.free_id() == 6
  edited.remove_program(5)
  expect edited.grid.painted_ticks() == 94 and edited.free_id() == 5
}

test "a chain that visits a program twice is named once" {
  var edited = examples.fly_by_wire()
  edited.put_chain(0, Chain { ..edited.chains[0], steps: [4, 1, 4] })
  expect edited.chains_through(4) == ["Gust to elevator", "Altitude to screen"]
}

test "a name is taken whatever its case, but not by its own program" {
  example = examples.fly_by_wire()
  expect example.is_program_name_taken("SERVOS", 0)
    and not example.is_program_name_taken("SERVOS", 2)
}

test "a plan reads back from JSON, unless it has been damaged" {
  text = json.encode(examples.hidden_faults())
  expect json.try_decode<Plan>(text) == examples.hidden_faults()
  expect json.try_decode<Plan>(text.replace(`"cycle":60`, `"cycle":61`)) is none
  expect json.try_decode<Plan>(text.replace(`"id":5`, `"id":9`)) is none
  expect json.try_decode<Plan>(text.replace("Health", "Servos")) is none
  expect json.try_decode<Plan>(text.replace(`"period":20`, `"period":0`)) is none
  expect json.try_decode<Plan>(text.replace(`"steps":[0,`, `"steps":[7,`)) is none
}

// The ways to write a name that leave it reading as it did.
table Gap  | text: Str {
  one      | " "
  two      | "  "
  tabbed   | "\t"
  unbroken | "\u{a0} "
  hidden   | " \u{200b} "
}

data Spelling { is_upper: Bool, gap: Gap, margin: Gap?, zero_widths: List<u8> }

fn Spelling.of(self, name: Str) -> Text {
  var spelled = if @is_upper { unicode.upper(name) } else { Text(name) }
  for place in @zero_widths {
    before = spelled.first_chars(place % 12)
    spelled = "{before}\u{200b}{spelled[before.size..]}"
  }

  margin = @margin?.text else ""
  "{margin}{spelled.replace(" ", @gap.text)}{margin}"
}

// Those with a Cyrillic а, a full-width Ａ or a joiner only look like the first.
const distinct_names: List<Text> = [
  "Air data",
  "Airdata",
  "A ir data",
  "Аir data",
  "Ａir data",
  "A\u{200d}ir data",
  "E\u{301}cran",
  "Ecran",
]

test "two names are the same just when they're spellings of one" (one: Spelling, other: Spelling) {
  for name in distinct_names {
    for other_name in distinct_names {
      expect is_same_name(one.of(name), other.of(other_name)) == (name == other_name)
    }
  }
}

expect is_same_name("E\u{200b}\u{301}cran", "écran")

test "an offset is read only if it's within its period, and a missing one is 0" {
  text = json.encode(examples.fly_by_wire())
  expect json.try_decode<Plan>(text.replace(`,"offset":0`, "")) == examples.fly_by_wire()
  (offset, expected): (Str, Int?) =
    each(("19", some(19)), ("20", none), ("-1", none), ("1.5", none), ("null", none))
  found =
    json.try_decode<Plan>(text.replace(`"budget":3,"offset":0`, `"budget":3,"offset":` + offset))
  expect found.map(it => Int(it.programs[2].offset)) == expected
}
