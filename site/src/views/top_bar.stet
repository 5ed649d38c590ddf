// The plan's title, its overall verdict, and the buttons that act on all of it.
import icons { Icon }
import ../state/changes
import ../state/commands
import ../state/document
import ../state/fields
import ../state/shown
import ./plan_buttons { PlanButtons }

pub view TopBar() {
  <header class="top-bar dark">
    <h1><img src="/icon.svg" alt=""/><span>"Processor Timetable"</span></h1>
    <input
      aria-label="Title"
      value="{document.saved.title}"
      on.change={fields.enter_name(value, changes.set_title, noun: "title")}
    />
    <Verdict/>
    <div class="buttons">
      <IconButton label="Undo" disabled={not document.can_undo} on.click={document.undo_step()}>
        <Icon name={icons.undo_2}/>
      </IconButton>
      <IconButton label="Redo" disabled={not document.can_redo} on.click={document.redo_step()}>
        <Icon name={icons.redo_2}/>
      </IconButton>
      <PlanButtons/>
      <IconButton label="How it counts" on.click={commands.run(:help)}>
        <Icon name={icons.circle_question_mark}/>
      </IconButton>
    </div>
  </header>
}

view IconButton(label: Str, children: view(), ...button) {
  <button class="ghost icon" aria-label={label} data-tip={label} ...>children()</button>
}

view Verdict() {
  <div id="verdict" role="status">
    if not shown.faults.is_empty() {
      <button class="plain fault" on.click={Window.scroll_into_view("problems")}>
        <Icon name={icons.triangle_alert}/>
        {shown.faults.size.with_noun("problem", "problems")}
      </button>
    } else if shown.plan.programs.is_empty() {
      <span>"Nothing to check yet"</span>
    } else {
      <span class="good"><Icon name={icons.circle_check}/>"All checks pass"</span>
    }
  </div>
}
