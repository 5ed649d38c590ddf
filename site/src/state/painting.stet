// The tool, the cursor and the stroke that's under way. A stroke changes the plan only as it ends.
import page
import ../rules/plan { is_listed }
import ../rules/strokes { Cell, Stroke, Tool }
import ./document

// What keeps the ticks in their places on the screen until a stroke ends, in pixels. A page that
// got shorter could scroll, and `drift` is how far down the cores went as the press entered a
// field.
pub data Hold { page_height: F64, drift: F64 }

// `pointer` is none for a stroke that's made with the keys.
data Gesture { stroke: Stroke, pointer: Int?, revision: Int, hold: Hold }

var chosen_tool = Tool.brush(0)
var last_cursor = Cell { core: 0, tick: 0 }
var last_gesture: Gesture? = none

pub live tool = match @chosen_tool {
  :brush(id) if not is_listed(document.saved.programs, id) => Tool.mover
  else => @chosen_tool
}

pub live cursor = cell_near(@last_cursor.core, @last_cursor.tick)

// An Undo, or a change in another tab, calls off the stroke.
live gesture = if @last_gesture?.revision == document.revision { @last_gesture } else { none }
pub live stroke = @gesture?.stroke
pub live hold = @gesture?.hold

fn cell_near(core: Int, tick: Int) -> Cell {
  grid = document.saved.grid
  Cell { core: core.clamp(0, grid.cores.size - 1), tick: tick.clamp(0, grid.cycle - 1) }
}

pub fn choose(choice: Tool) { @chosen_tool = choice }

// Only the pointer that began a stroke can move it or end it.
pub fn move_to(core: Int, tick: Int, pointer: Int? = none) {
  if @gesture is some(held) and held.pointer != pointer { return }
  @last_cursor = cell_near(core, tick)
  if @gesture is some(held) {
    @last_gesture = Gesture { ..held, stroke: Stroke { ..held.stroke, to: @cursor } }
  }
}

pub fn begin(core: Int, tick: Int, pointer: Int? = none, drift: F64 = 0.0) {
  // A second finger is ignored, but a press takes over from the keys.
  if @gesture?.pointer is some(finger) and finger != pointer { return }
  @last_cursor = cell_near(core, tick)
  begun = Stroke { tool: @tool, from: @cursor, to: @cursor }
  whole = page.rect("body") else panic("a page has a body")
  @last_gesture = Gesture {
    stroke: begun,
    pointer,
    revision: document.revision,
    hold: Hold { page_height: whole.height, drift },
  }
}

pub fn finish(pointer: Int? = none) {
  if @gesture is some(held) and held.pointer == pointer {
    document.change(edited => held.stroke.apply(edit edited))
    cancel()
  }
}

pub fn cancel() { @last_gesture = none }
