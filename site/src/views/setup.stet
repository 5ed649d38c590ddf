// The fields for the computer and its programs.
import icons { Icon }
import ../rules/plan { Program }
import ../state/document
import ../state/editing

pub view Computer() {
  live grid = document.saved.grid

  <section class="panel">
    <h2>"Computer"</h2>
    <div class="settings">
      <label>
        "Ticks in a cycle"
        <input
          inputmode="numeric"
          value={@grid.cycle}
          on.change={editing.resize(value, @grid.cores.size)}
        />
      </label>
      <label>
        "Tick, in µs"
        <input
          inputmode="numeric"
          value={document.saved.tick_length}
          on.change={document.change(it => it.tick_length = value)}
        />
      </label>
      <label>
        "Cores"
        <input
          inputmode="numeric"
          value={@grid.core_count()}
          on.change={editing.resize(@grid.cycle, value)}
        />
      </label>
      <label>
        "Ticks to switch"
        <input
          inputmode="numeric"
          value={document.saved.switch_cost}
          on.change={document.change(it => it.switch_cost = value)}
        />
      </label>
    </div>
  </section>
}

pub view Programs() {
  <section class="panel" tabindex="-1">
    <header><h2>"Programs"</h2><p class="hint end">"Times are in ticks"</p></header>
    if document.saved.programs.is_empty() {
      <p class="hint">"Add a program, and say how many ticks it needs in each of its periods."</p>
    } else {
      <div class="programs">
        <div class="program hint" aria-hidden="true">
          <span></span><span>"Name"</span><span>"Period"</span><span>"Budget"</span>
        </div>
        for program in document.saved.programs { <ProgramFields program={program}/> }
      </div>
    }
    <button disabled={document.saved.free_id() is none} on.click={editing.add_program()}>
      <Icon name={icons.plus}/>"Add a program"
    </button>
  </section>
}

view ProgramFields(program: Program) {
  <div class="program" data-program={program.id}>
    <span class="swatch"></span>
    <input
      id="program-name-{program.id}"
      aria-label="Name of {program.name}"
      value={program.name}
      on.change={editing.rename_program(program, value)}
    />
    <input
      inputmode="numeric"
      aria-label="Period of {program.name}"
      value={program.period}
      on.change={document.change(it => it.put_program(Program { ..program, period: value }))}
    />
    <input
      inputmode="numeric"
      aria-label="Budget of {program.name}"
      value={program.budget}
      on.change={document.change(it => it.put_program(Program { ..program, budget: value }))}
    />
    <button
      class="ghost icon small"
      aria-label="Remove {program.name}"
      on.click={editing.remove_program(program)}
    >
      <Icon name={icons.x}/>
    </button>
  </div>
}
