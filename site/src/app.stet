import ./views/timetable { Timetable }

view Page() {
  <div class="app">
    <main>
      <div class="results"><Timetable/></div>
    </main>
  </div>
}
