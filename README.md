# Repeating Processor Timetable

This page is for sketching how isolated programs share a made-up computer in a fixed, repeating cycle.
You paint each core's ticks with the program that owns them. As you do, the page checks that every
program gets its budget in every period, and finds the longest delay from a sensor to an output. It has
no server, and keeps your plan in the browser. It's a sketching aid, and not a certification tool.

## A first run

The page is written in Stet, whose pages are experimental. It needs Stet, and Node 22.15 or later.

1. Run `stet run --watch` in this folder, and open the address that it prints.
2. A first visit shows a fly-by-wire computer, with two problems under **Checks**:

       Displays is 2 ticks short in the period from tick 30.
       Altitude to screen can take 84 ticks, which is 4 over its limit.

3. Click **Displays** above the cores. On Core 2, drag over ticks 53 and 54, which are just after its
   second window. The line under the timetable says which tick you're on.
4. The top bar now says "All checks pass". The chain's data no longer has to wait out a short period,
   so "Altitude to screen" takes 64 ticks of its 80.
5. Click **Export as CSV**. You get "Fly-by-wire computer windows.csv", with a row for each of the 15
   windows. Here are its heading and the window that you lengthened:

       core,program,start,length,switching,working,wraps,start_ms,length_ms,cycle,tick_us,check,plan_check,period,offset
       2,Displays,46,9,1,8,no,23,4.5,60,500,Passes,Passes,30,0

## Making your own plan

1. Choose **New** and **Empty computer**, and set the cycle, the tick, the cores and the switch.
2. Add programs. Each needs its *budget* of ticks in every *period*, and its periods begin at its
   *offset*. Type ticks, or a time such as 12.5 ms.
3. Pick a program, and drag along a core to paint a *window*, which is a stretch of its ticks. **Erase**
   frees ticks, and **Move** slides a whole window. The arrows and Space paint too, and `?` lists the
   other keys. To go by number, use **Place windows**, or **Edit** in the Windows table.
4. Read the checks. For a program that's short, **Paint the missing ticks** looks for idle room.
5. Add a *chain*, which lists the programs that data passes through. The page shows its longest delay,
   the start that produces it, and the data's journey.
6. Export the windows. **Save** and **Open** carry a whole plan as a file.

## What's proved, and what's only tested

These are **proved** for every plan, going by the rules below. The files are in site/src/rules.

- Every program and chain gets a verdict, with no panic, overflow or endless loop (review.stet).
- A program passes exactly when it gets its full budget after switching in every period, and is never on
  two cores at once. Each period's count, and each tick that's flagged for two cores, is just what the
  paint gives (review.stet, clashes.stet).
- A chain's delay is its longest from any start, the start that's shown is the first to take that long,
  and a delay is more than the sum of its steps' budgets. A chain gets none only for a listed reason, and
  the one that's given is true. It passes exactly when its delay is within its limit and all its programs
  pass (review.stet, arriving.stet).
- Sliding all the paint and all the offsets by the same number of ticks changes no verdict and no longest
  delay (sliding.stet).
- The windows cover just what's painted, in whole stretches that don't overlap on a core. The table has a
  row for each, with its ticks and its program's name and verdict. Their working ticks are just those
  that decide the budgets (windows.stet, exporting.stet).
- The problems are just the programs on two cores, the programs that are short and the chains that fail,
  so there are none exactly when everything passes (findings.stet).
- A stroke changes only paint. The brush and the eraser change just the ticks that they cross on their
  first core, and Move only the cores that it leaves and lands on. Resizing keeps the paint that still
  fits (strokes.stet, grid.stet).
- Given a start and a length that fit the cycle, Place and Remove change just the ticks that their rules
  say, and never another program's. Place is refused exactly when those rules say, and then changes
  nothing and names the lowest tick that's taken, if any, and its owner (placing.stet).
- If **Paint the missing ticks** finds a way, that gives the whole budget, uses only idle ticks and makes
  no new clash between cores (topping_up.stet).
- Only a plan's own programs are painted or chained, and no two programs, or two chains, have exactly the
  same name. A program is removed, with just its paint, exactly when it's in no chain, and every chain
  keeps its steps, delay and verdict (plan.stet, proofs/review.stet).
- A number is accepted over just the range that a plan allows, or for a start or a length, that fits the
  cycle. A time has the same range, changes by less than a tick, and never becomes a smaller budget or
  switch, a larger limit, or another period or offset. An exact time gives the same number as its ticks,
  and a rounded one comes with a notice's text (quantities.stet, times.stet).

Two things are **checked as the page runs**. A plan that's read from a file or the browser is refused if,
once its namesakes have numbers, it breaks a limit or a claim of plan.stet. A change is refused if it
gives a program or a chain a name that counts as another's.

The rest is **only tested**:

- That the proofs' definitions mean what's said here. Two independent players run random plans a tick at
  a time, one of them up to the largest, and have to agree with the rules. Placing has such a model too.
- That the page gives the rules what you entered, and shows the verdicts of the plan on the screen.
- How the fields read text, their ranges and tick length, which inexact times they refuse or take to the
  nearest tick, and their notices. Tests also see that no field saves what was refused or not entered.
- The CSV's text and milliseconds, which are read back for random plans.
- What a problem or a refusal says, the chart, the journey, what Move does to its cores, whether missing
  ticks are found, what Edit and the form start with, and which names count as one and get numbers.
- All that's drawn, worded and saved, what a click or a stroke acts on, Undo, when New and Open ask, and
  two tabs at once.

Only Chromium and Stet's simulated browser have been tried, with a narrow window for a phone. Colors have
only been looked at.

## The rules

### How the page counts

The brief, SPEC.md, leaves these questions open, and every figure depends on the page's answers.

- **A switch** takes each window's first ticks, even after an idle gap. A window across the end of the
  cycle pays once, and a program with a core to itself never pays. The first cycle counts like any
  other, so there's no start-up.
- **Periods** begin at the program's offset, and every period before and after it, so one across the end
  of the cycle counts whole. Problems count them from the one that begins at the offset. A period that
  doesn't divide the cycle is allowed, and is followed until it falls as it first did.
- **An offset** is from 0 to the period less 1, and an entry of either, or a file, that breaks this is
  refused. Placing or moving windows never changes it. A plan from before there were offsets has 0.
- **Data** goes through a chain's steps in order. In each period a program reads as its first working
  tick begins, and writes once it has had its budget. In a short period it writes nothing. Passing data
  between cores takes no time.
- **A delay** begins at the start of the tick in which the sensor changes, though the change can only be
  read from the next tick. So rounding never shortens a delay.
- **A chain gets no delay,** and fails with the reason, if it has no steps, if one of its programs never
  gets its budget, or if its periods take over 20,000 ticks to line up with the cycle. A period of 333
  in a cycle of 1000 is enough for that.

### Numbers and times

A refused entry changes nothing and leaves nothing to undo. Its field goes back to its value, and a notice
says what it takes. A bare number has to be whole and in range, and is never rounded. It may have commas,
as in 100,000, unless the comma is the decimal mark of the browser's language.

Every field that takes ticks also takes a time, but "Cores" and "Tick, in µs" don't. A time is digits,
perhaps a point and one to three more, and then "ms" in either case, with or without spaces before it.
It never has a sign or a comma, in any language. The plan keeps only ticks, so changing the tick's
length converts nothing.

| For | A time that isn't a whole number of ticks |
|-|-|
| A budget or a switch | rounds up. |
| A limit | rounds down. |
| A period or an offset | is refused, with a notice that gives the tick's length. |
| The cycle, or the form's start or length | goes to the nearest tick, and a half goes up. |

Ranges apply after rounding. So at 500 µs, 0.2 ms is a budget of 1, and is refused as a limit. A notice
says what a rounded time became, even if the field already had those ticks. The form keeps a time as it
was typed, and tells of both its times in one notice once it has placed.

### Programs, chains and their names

A program can't be removed while it's a step of a chain, and the page names those chains.

A name or a title has 1 to 40 letters. No two programs may have one name, and nor may two chains, though
a chain may have a program's. Case and outer spaces are ignored, a run of spaces, tabs or no-break
spaces counts as one space, and a zero-width space (U+200B) as nothing. Other look-alikes stay
different, such as a Latin "a" and a Cyrillic "а".

In a plan from a file or from the browser, each later namesake gets a number, as in "Servos (2)", and is
cut short only if that would take it past 40 letters. For a file, a notice says what was renamed.

### Placing windows by number

**Place windows** takes a program, a core, a start and a length. It begins with the program that's on
the brush, and until you type a length it suggests the budget plus the switch, or the cycle if that's
less. **In every period** also paints a copy each period on, all round the cycle. That's refused if the
period doesn't divide the cycle, or if the length is over the period.

The form makes all of its change, as one Undo, or none, and a refusal keeps it open with its entries. It
never takes a tick from another program, and names the lowest that's in the way. The program's own paint
joins up, and two cores at once are allowed and flagged.

**Edit** opens the form for a window. **Place** then frees it and paints the new one, and **Remove** only
frees it, whatever the fields say. With **In every period**, both also free its repeats, which are the
windows of the same program, core and length that start whole periods away. The box starts ticked only
if the period divides the cycle, is shorter than it, and every period has a repeat.

If the period doesn't divide the cycle, only Remove can ask for repeats, and it goes by the starts in the
table. With a period of 25 in a cycle of 60, a window from 30 has its repeats at 5 and 55, and not at 20,
which is in the next cycle.

### Files and the export

**New** and **Open** ask before they replace a plan, and can save it first. They don't ask if it's one of
the three that New offers, the one that this tab last saved or opened since the page was loaded, or the
same as the new one.

In the export, `check` is the verdict on the window's own program. `plan_check` is `Passes` on every row
if the page lists no problem, and otherwise `Fails`. After it come the program's `period` and `offset`,
in ticks.

### Undo and other tabs

Undo covers the last 200 changes, including New and Open, until you reload or another tab saves. In a
field, Ctrl+Z undoes typing until you enter it, and goes no further back than the field's own value.
After that it does just what Undo does, whether the entry was taken, was refused or changed nothing.

A change is made to the plan that it was begun on, or else the page refuses it and says so. So a tab that
slept through another's save refuses your next change, and shows the latest plan. After a save while New
or Open is asking, an answer neither replaces nor downloads anything. After any change under an open
form, Place and Remove do nothing until you open it again.

### Clicks, strokes and the screen

A click on a button, or a mouse's press on the cores, first enters what was being typed, and then acts on
the changed plan. If the entry takes the button away, the click does nothing more. If it changes the
cycle or takes away the pressed core, nothing is painted, and a notice says so.

A double click or tap counts once on a button in a dialog or a menu, on one that removes something, and
on any that its first half takes from under the pointer. There, a press in the same place within half a
second is ignored. Quick clicks on other buttons, such as Undo, Redo and the zoom buttons, each count.

The ticks stay where they are on the screen during a stroke, so the page always has its scroll bar. A
period's figure is shown whole, or not at all if its piece is too narrow, and zooming in makes room. On a
phone, the Windows table shows the core, the program, the start and Edit without scrolling sideways, and
a long name takes more lines.

### Limits

- A plan has at most 1,000 ticks, 8 cores, 12 programs, and 8 chains of 8 steps. Painting lags near all
  of those limits at once.
- **Move** erases what it lands on, with no notice, and a pinch over the cores paints. Undo mends both.
- **Paint the missing ticks** is greedy, so it can miss a way that exists. "No room was found" can even
  appear beside a wholly idle core, though painting all of it would do.
- A ruler's last number can be cut, so that 120 reads as 12.
- The export puts a ' before a name such as "+28V bus" or "007", so that a spreadsheet doesn't misread
  it. A script would keep the '.
- A file of over 2,000,000 bytes is refused. A misspelled field in a file is ignored, so "switchcost"
  gives a switch of 1, with no warning.
- If the plan in the browser can't be read, the page shows the example, and a warning until the next
  change. The old text is kept in the browser under "plan.unread", but the page doesn't offer it.

## Working on it

A change has to pass both of these commands, and the second needs Chromium.

    stet prove --thorough
    stet test --thorough --scripts

In site/src, rules/ has the rules and their proofs, state/ has the plan and every change to it, and
views/ draws it. presses/ keeps a press to its aim, and begins at listeners.stet. Tests are beside what
they test, and the page tests' helpers are in views/driving.tests.

Of Stet's parts, the page uses the look, data_table, sortable, undo, uploads, icons, dialog, toasts,
tabs, menus, tooltips and shortcuts. It leaves these:

- **zoomable** scales both ways and pans by dragging. Here only time should stretch, and a drag paints.
- **combobox's MultiSelect** picks a set, but a chain has an order and may visit a program twice. The
  form's 12 programs and 8 cores need no search, so they're in plain selects.
- **panes** fill the window, but this page scrolls as one sheet.
- **data_table** isn't used for the programs, which are a short form whose fields are always open.
