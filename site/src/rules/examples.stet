// Plans to start from.
import ./grid { ProgramId, Span }
import ./plan { Chain, Plan, Program }

const air_data: ProgramId = 0
const control: ProgramId = 1
const servos: ProgramId = 2
const navigation: ProgramId = 3
const displays: ProgramId = 4
const health: ProgramId = 5

pub fn blank() -> Plan { Plan("Untitled computer", 60, 2) }

// The first visit shows this one. Displays is two ticks short, so that there's something to mend.
pub fn fly_by_wire() -> Plan {
  var example = flight_computer("Fly-by-wire computer")
  paint(edit example, 1, navigation, [(4, 16), (34, 46)])
  paint(edit example, 1, displays, [(16, 25), (46, 53)])
  paint(edit example, 1, health, [(26, 33), (57, 63)])
  example
}

// Each program has enough time in total here, and yet each of the three checks fails.
pub fn hidden_faults() -> Plan {
  var example = flight_computer("Three hidden faults")
  paint(edit example, 1, displays, [(0, 9), (30, 39)])
  paint(edit example, 1, navigation, [(9, 24), (39, 44), (51, 58)])
  paint(edit example, 1, health, [(24, 30), (44, 51), (58, 60)])
  paint(edit example, 0, health, [(58, 60)])
  example
}

pub fn is_example(plan: Plan) -> Bool {
  plan == blank() or plan == fly_by_wire() or plan == hidden_faults()
}

// The control loop runs three times a cycle on the first core, and the second core is left idle.
fn flight_computer(title: Str) -> Plan {
  var example = Plan(title, 60, 2)
  example.put_program(Program { id: air_data, name: "Air data", period: 20, budget: 4 })
  example.put_program(Program { id: control, name: "Control law", period: 20, budget: 7 })
  example.put_program(Program { id: servos, name: "Servos", period: 20, budget: 3 })
  example.put_program(Program { id: navigation, name: "Navigation", period: 30, budget: 11 })
  example.put_program(Program { id: displays, name: "Displays", period: 30, budget: 8 })
  example.put_program(Program { id: health, name: "Health", period: 60, budget: 10 })
  example.add_chain(Chain {
    name: "Gust to elevator",
    limit: 40,
    steps: [air_data, control, servos],
  })

  example.add_chain(Chain {
    name: "Altitude to screen",
    limit: 80,
    steps: [air_data, navigation, displays],
  })

  paint(edit example, 0, air_data, [(0, 5), (20, 25), (40, 45)])
  paint(edit example, 0, control, [(5, 13), (25, 33), (45, 53)])
  paint(edit example, 0, servos, [(13, 18), (33, 38), (53, 58)])
  example
}

fn paint(edit example: Plan, core: Int, program: ProgramId, ranges: [(Int, Int)]) {
  for (start, end) in ranges {
    example.paint(core, Span { start, length: end - start }, program)
  }
}
