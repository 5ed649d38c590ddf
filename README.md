# Repeating Processor Timetable

A page for sketching how isolated programs share a made-up computer in a fixed, repeating cycle. It
checks each program's budget and the longest delay from sensor to output while you paint. It has no
server, and keeps your plan in the browser. It's written in Stet, whose pages are experimental, and
it's a sketching aid and not a certification tool.

    stet run --watch                 # serves it, with Node 22.15 or later
    stet prove --thorough
    stet test --thorough --scripts   # needs Chromium

## Using it

1. Add programs, each with a period and a budget in ticks.
2. Pick one, and drag along a core. **Erase** frees ticks, and **Move** slides a whole window, over
   whatever is there. The arrows and Space paint too, and `?` lists the other keys.
3. Read the checks. For a short program, **Paint the missing ticks** looks for idle room. It's
   greedy, so it can miss a way that exists.
4. Add a chain to see its longest delay, the start that produces it, and the data's journey.
5. Export the windows as CSV. **Save** and **Open** carry a whole plan as a file.

Undo covers the last 200 changes, including New and Open, until you reload or another tab saves.

## Questions that the brief leaves open

These are the page's answers, and every figure depends on them.

- **What does a switch cost?** Each window loses its first ticks, even after an idle gap. A window
  across the end of the cycle pays once, and a program with a core to itself never pays. The first
  cycle counts like any other, so there's no start-up.
- **When do periods begin?** At tick 0. One that doesn't divide the cycle is allowed, and is followed
  until the two line up again.
- **When does data move?** In each period a program reads as its first working tick begins, and
  writes once it has had its budget. In a short period it writes nothing. Passing data between cores
  takes no time.
- **Where does a delay begin?** At the start of the tick in which the sensor changes, though the
  change can only be read from the next tick. So rounding never shortens a delay.

A plan has at most 1,000 ticks, 8 cores, 12 programs, and 8 chains of 8 steps. Painting lags near all
of those limits at once. A chain whose periods take over 20,000 ticks to line up with the cycle gets
no delay, and fails with a message that says why.

## The rules, and what's proved

The rules are in site/src/rules, the state in site/src/state and the views in site/src/views. These
are proved for every plan:

- **Budgets.** A program passes exactly when it gets its full budget, in whole ticks after switching,
  in every period of every cycle, and is never on two cores at once (review.stet).
- **Two cores.** A program that's painted on two cores at once is flagged at just those ticks, and
  fails (clashes.stet, review.stet).
- **Delays.** Given when a chain's programs read and write, no start in any cycle has a longer delay
  than the one reported, and the reported start is the first that has it (delays.stet). A chain
  passes only if it's within its limit and all its programs pass. That the right reads and writes
  are handed to this search, and that it gives an answer when it should, are only tested.
- **No silent failure.** The list of problems is empty only if every verdict is a pass
  (findings.stet).
- **Paint.** Painting a span of the grid changes those ticks and no others (grid.stet). Whatever is
  painted or chained is one of the plan's programs (plan.stet).

These are only tested:

- The whole way from paint to longest delay, against a separate simulation that plays generated
  plans a tick at a time.
- That the windows match the paint and the working ticks, and that painting the missing ticks uses
  only idle ones and makes no clash, also on generated plans.
- All that's drawn, worded, exported and saved, and the gestures, Undo and two tabs at once. Page
  tests read back the figures and the positions of the bars. They've only been run in Chromium and
  in Stet's simulated browser.

## Stet's parts

The page uses the look, data_table, sortable, undo, uploads, icons, dialog, toasts, tabs, menus,
tooltips and shortcuts. It leaves these:

- **zoomable** scales both ways and pans by dragging. Here only time should stretch, and a drag paints.
- **combobox's MultiSelect** picks a set, but a chain has an order and may visit a program twice.
- **panes** fill the window, but this page scrolls as one sheet.
- **data_table** isn't used for the programs, which are a short form whose fields are always open.
