// The fields for the computer and its programs.
import icons { Icon }
import ../rules/plan { Program }
import ../state/changes
import ../state/document
import ../state/fields

pub view Computer() {
  live grid = document.saved.grid

  <section class="panel">
    <h2>"Computer"</h2>
    <div class="settings">
      <label>
        "Ticks in a cycle"
        <input
          autocorrect="off"
          value="{@grid.cycle}"
          on.change={fields.enter_number(value, :cycle, cycle => changes.set_cycle(cycle))}
        />
      </label>
      <label>
        "Tick, in µs"
        <input
          inputmode="numeric"
          value="{document.saved.tick_length}"
          on.change={fields.enter_number(
            value,
            :tick_length,
            length => changes.set_tick_length(length),
          )}
        />
      </label>
      <label>
        "Cores"
        <input
          inputmode="numeric"
          value="{@grid.core_count()}"
          on.change={fields.enter_number(value, :cores, count => changes.set_core_count(count))}
        />
      </label>
      <label>
        "Ticks to switch"
        <input
          autocorrect="off"
          value="{document.saved.switch_cost}"
          on.change={fields.enter_number(
            value,
            :switch_cost,
            cost => changes.set_switch_cost(cost),
          )}
        />
      </label>
    </div>
  </section>
}

pub view Programs() {
  <section class="panel" tabindex="-1">
    <header>
      <h2>"Programs"</h2><p class="hint end">"Type ticks, or a time such as 12.5 ms"</p>
    </header>
    if document.saved.programs.is_empty() {
      <p class="hint">"Add a program, and say how many ticks it needs in each of its periods."</p>
    } else {
      <div class="programs">
        <div class="program hint" aria-hidden="true">
          <span></span>
          <span>"Name"</span>
          <span>"Period"</span>
          <span>"Budget"</span>
          <span>"Offset"</span>
        </div>
        for program in document.saved.programs { <ProgramFields program={program}/> }
      </div>
    }
    <button disabled={document.saved.free_id() is none} on.click={changes.add_program()}>
      <Icon name={icons.plus}/>"Add a program"
    </button>
  </section>
}

view ProgramFields(program: Program) {
  <div class="program" data-program={program.id}>
    <span class="swatch"></span>
    <input
      id="program-name-{program.id}"
      aria-label="Name of {program.name}"
      value="{program.name}"
      on.change={fields.enter_name(value, name => changes.rename_program(program, name))}
    />
    <input
      autocorrect="off"
      aria-label="Period of {program.name}"
      value="{program.period}"
      on.change={fields.enter_number(value, :period, period => changes.set_period(program, period))}
    />
    <input
      autocorrect="off"
      aria-label="Budget of {program.name}"
      value="{program.budget}"
      on.change={fields.enter_number(value, :budget, budget => changes.set_budget(program, budget))}
    />
    <input
      autocorrect="off"
      aria-label="Offset of {program.name}"
      value="{program.offset}"
      on.change={fields.enter_number(
        value,
        :offset(program.period),
        offset => changes.set_offset(program, offset),
      )}
    />
    <button
      class="ghost icon small"
      aria-label="Remove {program.name}"
      data-removes=""
      on.click={changes.remove_program(program)}
    >
      <Icon name={icons.x}/>
    </button>
  </div>
}
