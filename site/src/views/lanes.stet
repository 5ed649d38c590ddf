// The parts that every timeline on the page is drawn from.
import ../rules/layout

// The ticks at a timeline's left and right edges.
pub data Scale { from: Int = 0, to: Int }

pub fn Scale.percent(self, ticks: Int) -> F64 { 100.0 * F64(ticks) / F64(@to - @from) }

pub fn Scale.position(self, moment: Int) -> F64 { @percent(moment - @from) }

pub view Lane(heading: view(), children: view(), ...div) {
  <div class="lane" ...>
    <div class="heading">heading()</div>
    <div class="track">children()</div>
  </div>
}

pub view Bar(scale: Scale, from: Int, to: Int, children: view(), ...div) {
  <div
    class="bar"
    style.left="{scale.position(from)}%"
    style.width="{scale.percent(to - from)}%"
    ...
  >
    children()
  </div>
}

pub view Ruler(scale: Scale, room: Int = 12) {
  <Lane class="ruler" aria-hidden="true">
    view heading() { "tick" }
    for mark in layout.marks(scale.from, scale.to, room) {
      <span class="mark" style.left="{scale.position(mark)}%">"{mark}"</span>
    }
  </Lane>
}
