// Asks what to do with a plan that New or Open would lose.
import widgets/dialog
import ../state/files

pub view SaveQuestion(question: files.Question) {
  <dialog.AlertDialog
    class="question stack"
    aria-labelledby="save-question"
    aria-describedby="save-reason"
    on.close={files.cancel()}
  >
    <h2 id="save-question">"Save “{question.title}” first?"</h2>
    <p id="save-reason">
      "“{question.arrival.plan.title}” will take its place. "
      "If you don't save, a reload will lose this plan for good."
    </p>
    <div class="row">
      <button class="primary" on.click={files.go_on(true)}>"Save and continue"</button>
      <button on.click={files.go_on(false)}>"Continue without saving"</button>
      <button on.click={files.cancel()}>"Cancel"</button>
    </div>
  </dialog.AlertDialog>
}
