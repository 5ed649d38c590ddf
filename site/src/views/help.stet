// Explains the computer that the page assumes, since every figure depends on it.
import widgets/dialog
import widgets/shortcuts
import ../state/commands

pub view Help() {
  <dialog.Dialog class="help" aria-label="How it counts" on.close={commands.close_help()}>
    <header class="row">
      <h2>"How it counts"</h2>
      <button class="end" on.click={commands.close_help()}>"Close"</button>
    </header>
    <div class="parts">
      <div class="stack"><Assumptions/></div>
      <div class="stack">
        <shortcuts.Sheet commands={commands.available}/>
        <p class="hint">
          "On the cores, the arrows move the cursor, by ten ticks with Shift. "
          "Space begins and ends a stroke, and Escape calls it off."
        </p>
      </div>
    </div>
  </dialog.Dialog>
}

view Assumptions() {
  <p>
    <strong>"Milliseconds. "</strong>
    "Any field that takes ticks also takes a time, such as 12.5 ms, with up to three decimals. A "
    "budget or a switch rounds up to whole ticks, and a limit rounds down. A period or an offset "
    "that isn't a whole number of ticks is refused. The cycle, and a window's start and length, go "
    "to the nearest tick, and a half goes up. Ranges apply after rounding, and a notice says what a "
    "rounded time became. The plan keeps only the ticks, so changing the tick's length converts "
    "nothing."
  </p>
  <p>
    <strong>"Switching. "</strong>
    "Each window loses its first ticks to the switch, even after an idle gap. A window that "
    "crosses the end of the cycle pays once, and a program with a core to itself never pays."
  </p>
  <p>
    <strong>"Budgets. "</strong>
    "A program's periods begin at its offset, and every period before and after. Each has to grant "
    "the whole budget, and one across the end of the cycle counts whole. If they don't divide the "
    "cycle, they're followed until they fall as they first did."
  </p>
  <p>
    <strong>"Two cores. "</strong>
    "A program that's on two cores in the same tick fails, even if it's only being switched in."
  </p>
  <p>
    <strong>"Delays. "</strong>
    "In each period, a program reads its input as its first working tick begins, and writes once "
    "it has had its budget. In a short period it writes nothing. A delay runs from the start of "
    "the tick in which the sensor changes, so a change just after a read counts in full."
  </p>
}
