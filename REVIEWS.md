# Reviews

## 2027-01-08, at 4e62acc

All of this was tried on the built page in Chromium 156, with key and mouse events. No other browser
and no real phone was tried.

### Bugs

**1. Ctrl+Z after a refused entry doubles the field's digits, which can make a failing plan pass.**

- Input: on a first visit, click "Paint the missing ticks", open "Altitude to screen" and enter a limit
  of 60. The chain takes 64 ticks, so it fails. Select the 60, press Backspace, type "30,5 ms" and press
  Enter. That's refused, and the field goes back to 60. Press Ctrl+Z, and then Tab.
- Right answer: the limit stays 60, and the chain still fails. The ticket says that a refused entry
  "changes nothing, and leaves nothing to undo", and nobody typed any other limit.
- What it did: Ctrl+Z made the field read 6060, and Tab saved that with no notice. The page said "All
  checks pass", also after a reload, and the export's `plan_check` was `Passes`.
- The same happens if the entry is empty, or is "30.1 ms", which rounds to the 60 that's there. Other
  fields do it too: the budget of Servos went from 3 to 33, and the title was doubled. It takes deleting
  the selected text first, as after tabbing into a field. Typing straight over it didn't do it.

**2. The click that leaves a field can be lost, so Export downloads nothing.** This one is minor.

- Input: on a first visit at 1,400 pixels, type 5 as the budget of Servos, and without pressing Enter,
  click "Export as CSV".
- Right answer: the budget is taken and the file is downloaded, as happens with a budget of 2.
- What it did: it took the budget, downloaded nothing and said nothing of that. The button had moved up
  384 pixels by the end of the click. A second click works. A click on "Paint the missing ticks" after
  the same typing is lost too.

### For the owner to decide

The ticket or README.md allows each of these, or is silent, but they could hurt a user.

- **Rounding can favor a pass.** A budget of "2.2 ms" for Servos becomes 4 ticks, and Servos passes with
  2 ms. The ticket asks for the nearest tick, and the only trace is a notice that lasts 10 seconds.
  Should a budget round up, and a limit down?
- **A saved plan that can't be read can't be got back from the page.** With the browser's copy cut short,
  the page shows the example and a warning. The next change removes the warning, and nothing says that
  the old text is kept under "plan.unread". Should the page offer it as a download?
- **"No room was found" can appear beside a wholly idle core.** Take a cycle of 6, a switch of 1, another
  program on tick 4 of core 1, and core 2 idle. For a program with a period and a budget of 3, "Paint the
  missing ticks" says to free some ticks or add a core, though painting all of core 2 would do.
- **A misspelled field in a file is ignored.** With `"switchcost": 4` in place of `"switch_cost"`, the
  plan opens with a switch of 1 and no warning. This takes a file that was edited by hand.
- **Move erases what it lands on, with no notice.** Sliding the first Control law window 5 ticks on
  removes the whole Servos window. The checks then fail, and Undo brings it back.
- **Some ordinary rates can't be checked.** In a cycle of 1000, a step with a period of 333 leaves its
  chain with no delay. The chain fails and says why.

### What was tried and held

- 200 random plans with offsets, uneven periods, clashes and windows across the end, opened as files and
  compared with a separately written model: the number of problems, the longest delays, the first
  chain's worst start, and the export's windows, verdicts and starts in milliseconds.
- About 40 odd entries: halves, both ends of a range, signs, commas, other scripts and huge times.
- Files that are empty, cut short, doubled, nested or have namesakes; a full browser store, which is
  told; a second tab that changes the tick under a half-typed time or an open form; Undo under a dialog.
- The page at 360 pixels with the largest numbers, and a period's figure at 139 offsets. None was cut.
- Size: with 1,000 ticks and 240 windows a change takes 0.2 s, and with 1,200 windows 0.5 s. With 8,000
  windows and 8 chains of 8 steps it takes 3 to 4 s, and opening takes 7 s.

## 2027-01-08, a second review, at c3b8cbc

This one looked where the first didn't: doing things twice, zoom, touch, the keys, long runs of edits
and crashes. It was all tried on the built page in Chromium 156, and a phone was an emulated one. The
code hasn't changed since the first review, so its two bugs are still open.

### Bugs

**1. A double tap on a dialog's button paints the core that's under it, even if the button is Cancel.**

- Input: on a first visit, on a phone screen of 390 by 664, tap "Place windows" and double-tap "Cancel".
- Right answer: the form closes and the plan is as it was. The ticket that asked for the form (4810aa0)
  says that Cancel changes nothing, and README.md says that the form never takes another program's tick.
- What it did: tick 37 of core 2 went from Navigation to Air data, with no notice, and was saved.
  Navigation is now 2 ticks short. It did so with the taps about 0.1 to 0.4 s apart.
- A double tap on "Place", with a start of 18 and a length of 2, also took tick 0 of core 2 from Health.
  One on "Continue without saving" painted on the plan that had just been opened.
- A mouse does it too, wherever a core lies under the button. At 1400 by 900 with 6 cores, a double
  click on the form's "Cancel" painted tick 19 of core 6. No check fails then, so it's easy to miss.

**2. A stroke paints the wrong ticks if the page's scroll bar comes or goes during it.**

- Input: at 1400 by 900, choose New and "Empty computer", set the cycle to 1000 and add a program. Zoom
  in all the way, scroll to the end of the cycle, and drag along core 1 from tick 992 to tick 999.
- Right answer: one window of 8 ticks from 992, since those are the ticks that the drag was aimed at.
- What it did: at the press, the timetable jumped 16 ticks under the pointer, and it painted 10 ticks
  from 983. In place of that drag, a click on 992 that slipped by one pixel painted 17 ticks from 976.
- The first stroke of a new plan did it at 1400 by 800 and 1920 by 950 too, zoomed in three times. A
  later stroke can also do it: with no zoom, one in a full plan at 1400 by 1700 came out a tick short.
  It was only seen with a scroll bar that takes up room.

**3. A double click on "Remove this chain" removes two chains.**

- Input: on a first visit at 1400 by 900, double-click "Remove this chain" with a mouse.
- Right answer: only "Gust to elevator" goes, as only one step goes at a double click on a step's ×.
- What it did: "Altitude to screen" went too, though it had never been opened. If that chain is the
  only problem, as after "Paint the missing ticks" and a limit of 60, the page then says "All checks
  pass". Each removal does get a notice.

**4. A ruler's last number can be cut, so that it reads as another.** This one is minor.

- Input: on a first visit at 390 pixels, set the cycle to 128.
- Right answer: the last mark reads 120, or has no number. The ticket asks that a figure be shown whole
  or not at all, though its example is a period's.
- What it did: the ruler reads 80, 100, 12. At 1,400 pixels, cycles of 101, 256 and 512 cut it too, and
  so can the ruler of a chain's starts.

**More on the first review's bug 1.** After an entry that's refused or changes nothing, Ctrl+Z stops
undoing the plan until the field is left. Paint a tick, enter 3 or 0 as the budget of Servos, and press
Ctrl+Z three times: the tick stays. README.md says that once typing is entered, it undoes the plan.

### For the owner to decide

- **A pinch over the cores paints.** On a phone, spreading two fingers from tick 28 of core 1 painted
  Air data over Servos and Control law, with no notice. Should a second finger call the stroke off?
- **The export changes some names.** "+28V bus", "-5V rail" and "007" are written with a ' in front, to
  keep a spreadsheet from misreading them. README.md doesn't say so, and a script would keep the '.

### What was tried and held

- About 1,100 random edits, in runs of up to 60, each compared with a separately written
  model: the brush, Erase and Move by mouse and by keys, Edit, resizing, periods, offsets, adding,
  removing and reordering steps, Undo and Redo. The saved plan, the programs' fields, the periods'
  figures and the journey agreed, but for the short stroke in bug 2 and the Ctrl+Z above.
- 205 changes, then 200 Undos and 200 Redos. Redo while a step is being dragged. Undo while on the
  table's last page. A half-typed limit when another chain is opened, by mouse and by touch.
- Killing the browser 0.3 s after a change, which was kept. Blocked storage, which is told. Back, after
  another tab has saved.
- Files with a byte-order mark, CR LF, UTF-16, a repeated key or a fraction. Names with quotes, formulas,
  emoji or control characters, and a title with a slash.
- "Paint the missing ticks" in a cycle of 1000 with uneven periods and up to 500 gaps: at most 3.4 s.
