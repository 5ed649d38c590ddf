// The form that places, edits and removes windows by number.
import widgets/dialog
import ../rules/words
import ../state/form { Form }

pub view PlaceForm(opened: Form) {
  var values = opened.first_values
  live program = opened.plan.program(@values.program)

  <dialog.Dialog class="place" aria-labelledby="place-title" on.close={form.close()}>
    <h2 id="place-title">
      match opened.edited {
        some(window) => "Edit the window from tick {window.span.start} of core {window.core + 1}"
        none => "Place windows"
      }
    </h2>
    <form on.submit={form.place(@values)}>
      <div class="entries">
        <label class="program">
          "Program"
          <select value={edit @values.program} disabled={opened.edited is not none}>
            for it in opened.plan.programs { <option value={it.id}>{it.name}</option> }
          </select>
        </label>
        <label>
          "Core"
          <select value={edit @values.core}>
            for core in 0..opened.plan.grid.cores.size {
              <option value={core}>"Core {core + 1}"</option>
            }
          </select>
        </label>
        <label>"Start" <input autocorrect="off" value={edit @values.start}/></label>
        <label>
          "Length"
          <input
            autocorrect="off"
            value={opened.length_of(@values)}
            on.input={@values.length = copy value}
          />
        </label>
      </div>
      <label>
        <input type="checkbox" checked={edit @values.in_every_period}/>"In every period"
      </label>
      <p class="hint">
        "{@program.name} needs {words.ticks(@program.budget)} in every {@program.period}, "
        "and a switch takes {opened.plan.switch_cost}."
      </p>
      for refusal in form.refusals { <p class="alert danger" role="alert">{refusal}</p> }
      <footer>
        <button class="primary">"Place"</button>
        <button type="button" on.click={form.close()}>"Cancel"</button>
        if opened.edited is not none {
          <button type="button" class="danger end" on.click={form.remove(@values.in_every_period)}>
            "Remove"
          </button>
        }
      </footer>
    </form>
  </dialog.Dialog>
}
