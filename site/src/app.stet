import widgets/toasts
import ./views/setup { Computer, Programs }
import ./views/timetable { Timetable }

view Page() {
  <div class="app">
    <main>
      <Timetable/>
      <aside><Programs/><Computer/></aside>
    </main>
    <toasts.ToastList/>
  </div>
}
