// The tool, the cursor and the stroke that's under way. A stroke changes the plan only as it ends.
import ../rules/plan { is_listed }
import ../rules/strokes { Cell, Stroke, Tool }
import ./document

// `pointer` is none for a stroke that's made with the keys.
data Gesture { stroke: Stroke, pointer: Int?, revision: Int }

var chosen_tool = Tool.brush(0)
var last_cursor = Cell { core: 0, tick: 0 }
var last_gesture: Gesture? = none

pub live tool = match @chosen_tool {
  :brush(id) if not is_listed(document.saved.programs, id) => Tool.mover
  else => @chosen_tool
}

pub live cursor = cell_near(@last_cursor.core, @last_cursor.tick)

// An Undo, or a change in another tab, calls off the stroke.
live gesture = if @last_gesture?.revision == document.revision { @last_gesture } else { none }
pub live stroke = @gesture?.stroke

fn cell_near(core: Int, tick: Int) -> Cell {
  grid = document.saved.grid
  Cell { core: core.clamp(0, grid.cores.size - 1), tick: tick.clamp(0, grid.cycle - 1) }
}

pub fn choose(choice: Tool) { @chosen_tool = choice }

// Only the pointer that began a stroke can move it or end it.
pub fn move_to(core: Int, tick: Int, pointer: Int? = none) {
  if @gesture is some(held) and held.pointer != pointer { return }
  @last_cursor = cell_near(core, tick)
  if @gesture is some(held) {
    @last_gesture = Gesture { ..held, stroke: Stroke { ..held.stroke, to: @cursor } }
  }
}

// Returns false for a second finger, which is ignored. A press does take over from the keys.
pub fn begin(core: Int, tick: Int, pointer: Int?) -> Bool {
  if @gesture?.pointer is some(finger) and finger != pointer { return false }
  @last_cursor = cell_near(core, tick)
  begun = Stroke { tool: @tool, from: @cursor, to: @cursor }
  @last_gesture = Gesture { stroke: begun, pointer, revision: document.revision }
  true
}

pub fn finish(pointer: Int? = none) {
  if @gesture is some(held) and held.pointer == pointer {
    document.change(edited => held.stroke.apply(edit edited))
    cancel()
  }
}

pub fn cancel() { @last_gesture = none }
