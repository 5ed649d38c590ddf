import widgets/toasts
import widgets/tooltips
import ./state/commands
import ./views/chains { Chains }
import ./views/help { Help }
import ./views/problems { Problems }
import ./views/setup { Computer, Programs }
import ./views/timetable { Timetable }
import ./views/top_bar { TopBar }
import ./views/window_table { WindowTable }

view Page() {
  <div class="app" on.keydown={commands.press(event)}>
    <TopBar/>
    <main>
      <Timetable/>
      <aside><Programs/><Computer/><Problems/></aside>
      <Chains/>
      <WindowTable/>
    </main>
    if commands.shows_help { <Help/> }
    <toasts.ToastList/>
    <tooltips.Tooltips/>
  </div>
}
