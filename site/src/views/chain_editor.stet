// A chain's name, its limit, and its programs in order.
import icons { Icon }
import extra/sortable { Sortable }
import widgets/menus
import ../rules/grid { ProgramId }
import ../rules/plan { Chain, max_steps }
import ../state/chaining
import ../state/document
import ../state/fields
import ./number_input { NumberInput }

pub view ChainEditor(chain: Chain) {
  <div class="fields">
    <label class="name">
      "Chain name"
      <input
        id="chain-name"
        value="{chain.name}"
        on.change={fields.enter_name(value, chaining.rename)}
      />
    </label>
    <label class="limit">
      "Limit, in ticks"
      <NumberInput quantity={:limit} number={chain.limit} accept={chaining.set_limit}/>
    </label>
    <button class="ghost end" data-removes="" on.click={chaining.remove()}>
      "Remove this chain"
    </button>
  </div>
  <div class="route">
    <span class="hint">"Sensor →"</span>
    if not chain.steps.is_empty() { <Steps chain={chain}/> }
    <menus.Menu
      class="small"
      disabled={chain.steps.size == max_steps or document.saved.programs.is_empty()}
    >
      view label() { <Icon name={icons.plus}/> "Add a step" }
      for program in document.saved.programs {
        <menus.MenuItem on.click={chaining.add_step(program.id)}>{program.name}</menus.MenuItem>
      }
    </menus.Menu>
    <span class="hint">"→ Output"</span>
  </div>
}

// Data may pass through a program more than once, so `visit` tells those steps apart.
data Step { index: Int, program: ProgramId, visit: Int, name: Text }

view Steps(chain: Chain) {
  live steps = List.filled_by(chain.steps.size, index => {
    program = chain.steps[index]
    visit = chain.steps[..index].count(earlier => earlier == program)
    Step { index, program, visit, name: document.saved.name_of(program) }
  })

  <Sortable
    class="steps"
    label="Steps"
    flow={:across}
    items={@steps}
    id={step => (step.program, step.visit)}
    name={step => step.name}
    on.move={chaining.move_step(value.from.index, value.to.index)}
  >
    view row(step) {
      <span class="step" data-program={step.program}>
        <span class="swatch"></span>
        <span class="clipped">{step.name}</span>
        <button
          class="ghost icon small"
          aria-label="Remove step {step.index + 1}"
          data-removes=""
          on.click={chaining.remove_step(step.index)}
        >
          <Icon name={icons.x}/>
        </button>
      </span>
    }
  </Sortable>
}
