// The list of what fails.
import icons { Icon }
import ../rules/findings { Subject }
import ../state/chaining
import ../state/changes
import ../state/shown

pub view Problems() {
  <section id="checks" class="panel">
    <h2>"Checks"</h2>
    <ul id="problems" aria-label="Problems" tabindex="-1">
      for finding in shown.faults key finding.subject {
        <li class="fault">
          <Icon name={icons.triangle_alert}/>
          <p>{finding.text}</p>
          <Remedy subject={finding.subject}/>
        </li>
      }
      if shown.plan.programs.is_empty() {
        <li><Icon name={icons.info}/><p>"Add a program, and then paint its time on a core."</p></li>
      } else if shown.faults.is_empty() {
        <li class="good">
          <Icon name={icons.circle_check}/>
          <p>
            "Every program gets its budget in every period, none is on two cores at once, and no chain is over its limit."
          </p>
        </li>
      }
    </ul>
  </section>
}

view Remedy(subject: Subject) {
  if subject is :budget(id) {
    <button class="link" on.click={changes.top_up(shown.plan.program(id))}>
      "Paint the missing ticks"
    </button>
  } else if subject is :chain(index) {
    <button class="link" on.click={show_chain(index)}>"Show this chain"</button>
  }
}

fn show_chain(index: Int) {
  chaining.open(index)
  Window.scroll_to("chains")
}
