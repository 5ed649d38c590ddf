import widgets/toasts
import widgets/tooltips
import ./presses/listeners
import ./presses/stroke_aim
import ./state/commands
import ./state/document
import ./state/files
import ./state/form
import ./state/pending_typing
import ./views/chains { Chains }
import ./views/help { Help }
import ./views/place_form { PlaceForm }
import ./views/problems { Problems }
import ./views/save_question { SaveQuestion }
import ./views/setup { Computer, Programs }
import ./views/timetable { Timetable }
import ./views/top_bar { TopBar }
import ./views/window_table { WindowTable }

view Page() {
  <div
    class="app"
    class.held={stroke_aim.is_holding}
    style.min-height="{stroke_aim.least_page_height}px"
    on.mount={watch_input()}
    on.keydown={commands.press(event)}
  >
    <TopBar/>
    if document.is_unreadable {
      <p class="alert warning" role="alert">
        "The plan in this browser couldn't be read, so this is the example."
      </p>
    }
    <main>
      <Timetable/>
      <aside><Programs/><Computer/><Problems/></aside>
      <Chains/>
      <WindowTable/>
    </main>
    if commands.shows_help { <Help/> }
    if files.question is some(question) { <SaveQuestion question={question}/> }
    if form.opened is some(opened) { <PlaceForm opened={opened}/> }
    <toasts.ToastList/>
    <tooltips.Tooltips/>
  </div>
}

fn watch_input() {
  pending_typing.watch()
  listeners.watch()
}
