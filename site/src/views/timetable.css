#timetable { position: relative }
.buttons { display: flex; align-items: center; gap: 0.2rem }
.scroller { overflow-x: auto; isolation: isolate }
.board { user-select: none }
.board h3.hint { position: sticky; left: 0; width: fit-content; margin-block: 0.6rem 0.25rem; font-weight: 400 }

@media (width < 40rem) {
  header p { order: 1; width: 100% }
}
