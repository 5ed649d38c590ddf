# Repeating Processor Timetable

A page for sketching how isolated programs share a made-up computer in a fixed, repeating cycle. It
checks each program's budget and the longest delay from sensor to output while you paint. It has no
server, and keeps your plan in the browser. It's written in Stet, whose pages are experimental, and
it's a sketching aid and not a certification tool.

    stet run --watch                 # serves it, with Node 22.15 or later
    stet prove --thorough
    stet test --thorough --scripts   # needs Chromium

## Using it

1. Add programs, each with a period, a budget and an offset, in ticks or as a time such as 12.5 ms.
2. Pick one, and drag along a core. **Erase** frees ticks, and **Move** slides a whole window, over
   whatever is there. The arrows and Space paint too, and `?` lists the other keys. To go by number,
   use **Place windows**, or **Edit** in a row of the Windows table.
3. Read the checks. For a short program, **Paint the missing ticks** looks for idle room. It's
   greedy, so it can miss a way that exists.
4. Add a chain to see its longest delay, the start that produces it, and the data's journey.
5. Export the windows as CSV. **Save** and **Open** carry a whole plan as a file.

**Place windows** takes a program, a core, a start and a length. It begins with the program that's on
the brush, and until you type a length it suggests the budget plus the switch, or the cycle if that's
less. **In every period** also paints a copy each period on, all round the cycle, which is refused if
the period doesn't divide the cycle or the length is over the period. The form makes all of its change,
as one Undo, or none. It never takes a tick from another program, and names the lowest that's in the
way. The program's own paint joins up, and two cores at once are allowed and flagged.

**Edit** opens that form for a window. **Place** then frees it and paints the new one, and **Remove**
only frees it, whatever the fields say. With **In every period**, both also free its repeats: the
windows of the same program, core and length that start whole periods away. The box starts ticked only
if the period divides the cycle, is shorter than it, and every period has a repeat. Placing or moving
windows never changes an offset.

A refusal keeps the form open with its entries. Once the plan has changed under an open form, as by
another tab, Place and Remove change nothing and say so, and the form has to be opened again.

A period's figure is shown whole, or not at all if its piece is too narrow, and zooming in makes room.
On a phone, the Windows table shows the core, the program, the start and Edit without scrolling
sideways, and a long name takes more lines.

No two programs may have one name, and nor may two chains, though a chain may have a program's. Case
and outer spaces are ignored, a run of spaces counts as one, and a zero-width space (U+200B) as nothing.
A tab or a no-break space is a space too. Other look-alike letters stay different, such as a Latin "a"
and a Cyrillic "а". In a plan from a file or from the browser, each later namesake gets a number, as in
"Servos (2)", and is cut short only if that would take it past 40 letters. For a file, a notice says
what was renamed.

A field that refuses an entry goes back to its value, and a notice says what it takes: a whole number
between two limits, or 1 to 40 letters. A bare number is never rounded. It may have commas, as in
100,000, unless the comma is the decimal mark of the browser's language.

Every field that takes ticks also takes a **time**, and "Cores" and "Tick, in µs" don't. A time is
digits, perhaps a point and one to three more, and then "ms" in either case, with or without spaces
before it. It never has a sign or a comma, in any language. If it isn't a whole number of ticks:

- A budget or a switch rounds up, and a limit rounds down.
- A period or an offset is refused, with a notice that gives the tick's length.
- The cycle, and the form's start and length, go to the nearest tick, with a half going up.

Ranges apply after rounding. So at 500 µs, 0.2 ms is a budget of 1, and is refused as a limit. If a time
that's accepted wasn't exact, a notice says what it became, even if the field already had those ticks.
The form keeps a time as it was typed, and tells of both its times in one notice once it has placed.
The plan keeps only ticks, so changing the tick's length converts nothing.

**New** and **Open** ask before they replace a plan, and can save it first. They don't ask if it's one
of the three that New offers, the one that this tab last saved or opened since the page was loaded, or
the same as the new one. If another tab saves while the question is open, an answer neither replaces
nor downloads anything, and the page says so.

Undo covers the last 200 changes, including New and Open, until you reload or another tab saves. A tab
that slept through such a save refuses your next change, says so, and shows the latest plan. In a
field, Ctrl+Z undoes typing until you enter it, and goes no further back than the field's own value.
After that it does just what Undo does, whether the entry was taken, was refused or changed nothing.

A click on a button first enters what was being typed, and the button then acts on the changed plan. If
the entry takes that button away, the click does nothing more.

A double click or tap counts once on a button in a dialog or a menu, on one that removes something, and
on any that its first half takes from under the pointer. So a press in the same place within half a
second is ignored. Quick clicks on other buttons, such as Undo, Redo and the zoom buttons, each count.

The ticks stay where they are on the screen during a stroke, so the page always has its
scroll bar. A mouse's press on the cores first enters what was being typed. If that changes the cycle,
or takes away the core that was pressed, nothing is painted, and a notice says so.

## Questions that the brief leaves open

These are the page's answers, and every figure depends on them.

- **What does a switch cost?** Each window loses its first ticks, even after an idle gap. A window
  across the end of the cycle pays once, and a program with a core to itself never pays. The first
  cycle counts like any other, so there's no start-up.
- **When do periods begin?** At the program's offset, and every period before and after it, so one
  across the end of the cycle counts whole. Problems count them from the one that begins at the offset.
  One that doesn't divide the cycle is allowed, and is followed until it falls as it first did. Sliding
  all the paint and all the offsets by the same number of ticks changes no verdict and no longest delay.
- **What may an offset be?** From 0 to the period less 1. A period that isn't more than the offset is
  refused, and so is a file with such a program. A plan from before there were offsets opens with 0.
- **What are a window's repeats if the period doesn't divide the cycle?** Only Remove can ask, and it
  goes by the starts in the table. With a period of 25 in a cycle of 60, a window from 30 has its
  repeats at 5 and 55, and not at 20, which is two periods on but in the next cycle.
- **When does data move?** In each period a program reads as its first working tick begins, and
  writes once it has had its budget. In a short period it writes nothing. Passing data between cores
  takes no time.
- **Where does a delay begin?** At the start of the tick in which the sensor changes, though the
  change can only be read from the next tick. So rounding never shortens a delay.
- **Can a chain's program be removed?** Not until its steps have been. The page names those chains.
- **What does the export say of faults?** `check` is the verdict on the window's own program.
  `plan_check` is the same on every row: `Passes` if the page lists no problem, and `Fails` otherwise.
  After it come the program's `period` and `offset`, in ticks.

## Limits

- A plan has at most 1,000 ticks, 8 cores, 12 programs, and 8 chains of 8 steps. Painting lags near all
  of those limits at once.
- A chain whose periods take over 20,000 ticks to line up with the cycle gets no delay, and fails with
  a message that says why. A period of 333 in a cycle of 1000 is enough.
- **Move** erases what it lands on, with no notice, and a pinch over the cores paints. Undo mends both.
- "No room was found" can appear beside a wholly idle core, though painting all of it would do.
- A ruler's last number can be cut, so that 120 reads as 12.
- The export puts a ' before a name such as "+28V bus" or "007", so that a spreadsheet doesn't misread
  it. A script would keep the '.
- A misspelled field in a file is ignored, so "switchcost" gives a switch of 1, with no warning.
- If the plan in the browser can't be read, the page shows the example, and a warning until the next
  change. The old text is kept in the browser under "plan.unread", but the page doesn't offer it.

## The rules, and what's proved

The rules are in site/src/rules, their lemmas in site/src/rules/proofs, the state in site/src/state and
the views in site/src/views. These are proved for every plan, given the answers above:

- **Every plan is reviewed.** Each program and each chain gets its verdict, and working those out
  always ends, with no panic or overflow (`Review.of` in review.stet).
- **Budgets.** A program passes exactly when it gets its full budget, in whole ticks after switching,
  in every period before and after its offset, and is never on two cores at once. Each period's count
  of ticks is the one that the paint gives (review.stet).
- **Two cores.** A program that's painted on two cores at once is flagged at just those ticks, and
  fails (clashes.stet, review.stet).
- **Delays.** A chain's reported delay is its longest, with the data going through its steps in their
  order. No start in any cycle takes longer, and the reported start is the first that takes that long.
  A delay is always more than the sum of its steps' budgets (review.stet, and arriving.stet for what a
  delay is).
- **Chains.** A chain gets a delay unless it has no steps, one of its programs never gets its budget,
  or its periods take over 20,000 ticks to line up. If it gets none, the reason that's given is true.
  It passes exactly when it has a delay within its limit, and all its programs pass (review.stet).
- **Sliding.** Moving all the paint and all the offsets round by the same number of ticks, either way,
  changes no program's verdict, no chain's verdict and no longest delay (sliding.stet).
- **Windows.** They cover just what's painted, each is a whole stretch, and no two overlap on a core.
  What they have left after switching is just the ticks that decide the budgets (windows.stet).
- **The table.** It has a row for each window, with that window's ticks and its program's name and
  verdict. The rows with a program's name show just the working ticks that decided its budget
  (exporting.stet). The export is written from these rows.
- **No silent failure.** The list of problems has an entry for each program that's on two cores at
  once, each program that's short, and each chain that fails, and for nothing else. It's empty exactly
  when every verdict is a pass (findings.stet). What an entry says, such as which ticks clash or how
  many are missing, is only tested.
- **Paint.** A stroke of the brush or the eraser changes the ticks that it crosses on its first core,
  and no others. No stroke changes anything but paint. Move changes no core but the one it leaves and
  the one it lands on (strokes.stet), and what it does to those two is only tested. Resizing keeps all
  the paint that still fits (grid.stet). Whatever is painted or chained is one of the plan's programs,
  and no two programs, or two chains, have exactly the same name (plan.stet).
- **Placing and editing.** A start and a length that fit the cycle are refused exactly when another
  program has one of the ticks, or when **In every period** is ticked and the period doesn't divide the
  cycle or is less than the length. A refusal changes nothing, and if ticks are taken, it names the
  lowest and its owner. Otherwise Place frees just the edited window, with its repeats if they're asked
  for, and paints just the new one and its copies. Remove frees those same ticks and paints none.
  Neither takes a tick from another program, or changes anything but paint (placing.stet). Which window
  Edit opens, what the form starts with, and that it passes on what was entered are only tested.
- **Removing a program.** It goes, with its paint, exactly when it's in no chain, and nothing else
  changes (plan.stet). Every chain keeps its steps, its delay and its verdict (proofs/review.stet).
  Which chains a refusal names is only tested.
- **Limits.** Each kind of number is accepted over just the range that a plan allows, and a start or a
  length over just the range that fits the cycle (quantities.stet).
- **Times.** A time never becomes a smaller budget or switch, a larger limit, or another period or
  offset. It's changed by less than a tick (times.stet), and has the same limits as the ticks that it
  becomes. An exact time gives the same number as typing its ticks, and one that was rounded always
  comes with a notice (quantities.stet). This is the arithmetic alone. The fields are only tested, as
  listed below. So is that only a period or an offset is refused for being inexact, and that a cycle, a
  start and a length go to the nearest tick.
- **Paint the missing ticks.** If it finds a way, that gives the whole budget, uses only idle ticks and
  makes no new clash (topping_up.stet).

The proofs cover what the rules work out, and not how the page uses it. It's only tested that the page
gives the rules what you entered, and that the table and the list of problems use the verdicts of the
plan that's shown.

These are checked as the page runs:

- A plan that's read from a file or from the browser is refused if, once its namesakes have numbers,
  it breaks a limit or one of the plan's claims, or has an offset that isn't less than its period.
- Every change to a program or a chain is refused if its name counts as the same as another's.

These are only tested:

- That the proofs' definitions mean what's said above. A separate player runs random plans a tick at a
  time, with up to 1,000 ticks, 8 cores, 12 programs, 8 steps and any offsets, and has to find the same
  budgets, delays and verdicts. It also plays the largest plan, and both sides of the 20,000 ticks.
  Placing and editing are compared with a tick-by-tick model too.
- The text of the CSV, and its milliseconds. Random plans' files are read back, and have to give the
  same paint and the same ticks in each period, and to say that the plan passes just when its list of
  problems is empty.
- The fields: how their text is read as a number or a time, and that each uses the right range and tick
  length. So it's only tested that an exact time makes the same plan as its ticks, that a rounding
  notice has the right figures and waits until the change is made, and that a refused entry changes
  nothing and leaves nothing to undo.
- That no field saves a value that wasn't entered, and that a click or a stroke acts only on what it
  was aimed at. Tests compare Ctrl+Z with Undo in each kind of field, a double press with a single one,
  and a click that leaves a field with Enter and then that button. test/scroll_bars.mjs makes strokes
  where scroll bars take up room, which they don't in a page test.
- The figures behind the chart and the journey, whether painting the missing ticks finds a way, which
  names count as the same, and that numbering them changes nothing else.
- All that's drawn, worded and saved, and the gestures, the form, Undo, when New and Open ask, and two
  tabs at once. Page tests read back the figures and the positions of the bars, and try each way to
  change a plan in a tab that has missed a save. They've only been run in Chromium and in Stet's
  simulated browser. Colors, such as a clash's, have only been looked at. A phone is a narrow window
  there, so the tests see which keyboard a field asks for, and no real one has been tried.

## Stet's parts

The page uses the look, data_table, sortable, undo, uploads, icons, dialog, toasts, tabs, menus,
tooltips and shortcuts. It leaves these:

- **zoomable** scales both ways and pans by dragging. Here only time should stretch, and a drag paints.
- **combobox's MultiSelect** picks a set, but a chain has an order and may visit a program twice. The
  form's 12 programs and 8 cores need no search, so they're in plain selects.
- **panes** fill the window, but this page scrolls as one sheet.
- **data_table** isn't used for the programs, which are a short form whose fields are always open.
