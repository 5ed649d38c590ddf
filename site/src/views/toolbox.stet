// A brush for each program, the eraser, and the tool that moves a window.
import icons { Icon }
import ../rules/strokes { Tool }
import ../state/painting
import ../state/shown

pub view Toolbox() {
  <div class="toolbox" role="group" aria-label="Tools">
    for program in shown.plan.programs {
      <ToolButton
        tool={:brush(program.id)}
        aria-label="Paint {program.name}"
        data-program={program.id}
      >
        <span class="swatch"></span>
        <span class="clipped">{program.name}</span>
      </ToolButton>
    }
    <ToolButton tool={:eraser}><Icon name={icons.eraser}/>"Erase"</ToolButton>
    <ToolButton tool={:mover}><Icon name={icons.move}/>"Move"</ToolButton>
  </div>
}

view ToolButton(tool: Tool, children: view(), ...button) {
  <button class="small" aria-pressed={painting.tool == tool} on.click={painting.choose(tool)} ...>
    children()
  </button>
}
