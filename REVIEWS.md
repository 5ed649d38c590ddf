# Reviews

## 2027-01-08, at 4e62acc

All of this was tried on the built page in Chromium 156, with key and mouse events. No other browser
and no real phone was tried.

### Bugs

**1. Ctrl+Z after a refused entry doubles the field's digits, which can make a failing plan pass.**

- Input: on a first visit, click "Paint the missing ticks", open "Altitude to screen" and enter a limit
  of 60. The chain takes 64 ticks, so it fails. Select the 60, press Backspace, type "30,5 ms" and press
  Enter. That's refused, and the field goes back to 60. Press Ctrl+Z, and then Tab.
- Right answer: the limit stays 60, and the chain still fails. The ticket says that a refused entry
  "changes nothing, and leaves nothing to undo", and nobody typed any other limit.
- What it did: Ctrl+Z made the field read 6060, and Tab saved that with no notice. The page said "All
  checks pass", also after a reload, and the export's `plan_check` was `Passes`.
- The same happens if the entry is empty, or is "30.1 ms", which rounds to the 60 that's there. Other
  fields do it too: the budget of Servos went from 3 to 33, and the title was doubled. It takes deleting
  the selected text first, as after tabbing into a field. Typing straight over it didn't do it.

**2. The click that leaves a field can be lost, so Export downloads nothing.** This one is minor.

- Input: on a first visit at 1,400 pixels, type 5 as the budget of Servos, and without pressing Enter,
  click "Export as CSV".
- Right answer: the budget is taken and the file is downloaded, as happens with a budget of 2.
- What it did: it took the budget, downloaded nothing and said nothing of that. The button had moved up
  384 pixels by the end of the click. A second click works. A click on "Paint the missing ticks" after
  the same typing is lost too.

### For the owner to decide

The ticket or README.md allows each of these, or is silent, but they could hurt a user.

- **Rounding can favor a pass.** A budget of "2.2 ms" for Servos becomes 4 ticks, and Servos passes with
  2 ms. The ticket asks for the nearest tick, and the only trace is a notice that lasts 10 seconds.
  Should a budget round up, and a limit down?
- **A saved plan that can't be read can't be got back from the page.** With the browser's copy cut short,
  the page shows the example and a warning. The next change removes the warning, and nothing says that
  the old text is kept under "plan.unread". Should the page offer it as a download?
- **"No room was found" can appear beside a wholly idle core.** Take a cycle of 6, a switch of 1, another
  program on tick 4 of core 1, and core 2 idle. For a program with a period and a budget of 3, "Paint the
  missing ticks" says to free some ticks or add a core, though painting all of core 2 would do.
- **A misspelled field in a file is ignored.** With `"switchcost": 4` in place of `"switch_cost"`, the
  plan opens with a switch of 1 and no warning. This takes a file that was edited by hand.
- **Move erases what it lands on, with no notice.** Sliding the first Control law window 5 ticks on
  removes the whole Servos window. The checks then fail, and Undo brings it back.
- **Some ordinary rates can't be checked.** In a cycle of 1000, a step with a period of 333 leaves its
  chain with no delay. The chain fails and says why.

### What was tried and held

- 200 random plans with offsets, uneven periods, clashes and windows across the end, opened as files and
  compared with a separately written model: the number of problems, the longest delays, the first
  chain's worst start, and the export's windows, verdicts and starts in milliseconds.
- About 40 odd entries: halves, both ends of a range, signs, commas, other scripts and huge times.
- Files that are empty, cut short, doubled, nested or have namesakes; a full browser store, which is
  told; a second tab that changes the tick under a half-typed time or an open form; Undo under a dialog.
- The page at 360 pixels with the largest numbers, and a period's figure at 139 offsets. None was cut.
- Size: with 1,000 ticks and 240 windows a change takes 0.2 s, and with 1,200 windows 0.5 s. With 8,000
  windows and 8 chains of 8 steps it takes 3 to 4 s, and opening takes 7 s.
