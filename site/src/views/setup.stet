// The fields for the computer and its programs.
import icons { Icon }
import ../rules/plan { Program }
import ../state/changes
import ../state/document
import ../state/fields
import ./number_input { NumberInput }

pub view Computer() {
  live grid = document.saved.grid

  <section class="panel">
    <h2>"Computer"</h2>
    <div class="settings">
      <label>
        "Ticks in a cycle"
        <NumberInput quantity={:cycle} number={@grid.cycle} accept={changes.set_cycle}/>
      </label>
      <label>
        "Tick, in µs"
        <NumberInput
          quantity={:tick_length}
          number={document.saved.tick_length}
          accept={changes.set_tick_length}
        />
      </label>
      <label>
        "Cores"
        <NumberInput quantity={:cores} number={@grid.core_count()} accept={changes.set_core_count}/>
      </label>
      <label>
        "Ticks to switch"
        <NumberInput
          quantity={:switch_cost}
          number={document.saved.switch_cost}
          accept={changes.set_switch_cost}
        />
      </label>
    </div>
  </section>
}

pub view Programs() {
  <section class="panel" tabindex="-1">
    <header>
      <h2>"Programs"</h2><p class="hint end">"Type ticks, or a time such as 12.5 ms"</p>
    </header>
    if document.saved.programs.is_empty() {
      <p class="hint">"Add a program, and say how many ticks it needs in each of its periods."</p>
    } else {
      <div class="programs">
        <div class="program hint" aria-hidden="true">
          <span></span>
          <span>"Name"</span>
          <span>"Period"</span>
          <span>"Budget"</span>
          <span>"Offset"</span>
        </div>
        for program in document.saved.programs { <ProgramFields program={program}/> }
      </div>
    }
    <button disabled={document.saved.free_id() is none} on.click={changes.add_program()}>
      <Icon name={icons.plus}/>"Add a program"
    </button>
  </section>
}

view ProgramFields(program: Program) {
  <div class="program" data-program={program.id}>
    <span class="swatch"></span>
    <input
      id="program-name-{program.id}"
      aria-label="Name of {program.name}"
      value="{program.name}"
      on.change={fields.enter_name(value, name => changes.rename_program(program, name))}
    />
    <NumberInput
      aria-label="Period of {program.name}"
      quantity={:period}
      number={program.period}
      accept={period => changes.set_period(program, period)}
    />
    <NumberInput
      aria-label="Budget of {program.name}"
      quantity={:budget}
      number={program.budget}
      accept={budget => changes.set_budget(program, budget)}
    />
    <NumberInput
      aria-label="Offset of {program.name}"
      quantity={:offset(program.period)}
      number={program.offset}
      accept={offset => changes.set_offset(program, offset)}
    />
    <button
      class="ghost icon small"
      aria-label="Remove {program.name}"
      data-removes=""
      on.click={changes.remove_program(program)}
    >
      <Icon name={icons.x}/>
    </button>
  </div>
}
