.top-bar {
  display: flex;
  flex-wrap: wrap;
  align-items: center;
  gap: 0.5rem 1rem;
  padding: 0.6rem 1rem;
  background: #16233a;
}

h1 { display: flex; align-items: center; gap: 0.4rem; margin: 0; font-size: 1.05rem }
h1 img { width: 2rem; height: 2rem }

input { flex: 1 1 6rem; width: 0; max-width: 22rem; border-color: #ffffff24; background: none }
.buttons { display: flex; gap: 0.3rem }

/* Its width is fixed so that the bar can't wrap, and move the cores, in the middle of a stroke. */
#verdict { display: flex; justify-content: end; width: 11rem; margin-inline-start: auto }
#verdict > * {
  display: flex;
  align-items: center;
  gap: 0.4rem;
  width: auto;
  height: 2rem;
  min-height: 0;
  padding: 0 0.8rem;
  border-radius: 1rem;
  font-weight: 600;
  white-space: nowrap;
}
.fault { background: #c1212b; color: white }
.good { background: #157347; color: white }

@media screen and (width >= 62rem) {
  .top-bar { position: sticky; top: 0; z-index: 5 }
  h1 { width: 19.5rem }
}

/* Where there's room, the title lines up with the timetable. */
@media screen and (width >= 80rem) {
  h1 { width: 23rem }
}

@media (width < 40rem) {
  .top-bar { column-gap: 0.5rem }
  h1 span { position: absolute; clip-path: inset(50%) }
  .buttons { width: 100%; justify-content: space-between }
}
