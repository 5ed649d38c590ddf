// Steps and questions that the page tests share. They take the cycle to have 60 ticks.
import test_tabs { BoundingBox, BrowserTab, css }

// The text of the plan that's kept in the browser. There's none before the first change.
pub fn kept(tab: BrowserTab) -> Text? { tab.stored(:unsent, "plan") }

// Keeps a plan's text as another tab would. A tab that's asleep doesn't hear of it.
pub fn save_elsewhere(tab: BrowserTab, text: Str, is_heard: Bool = true) {
  tab.store(:unsent, "plan", text, is_heard: is_heard)
}

pub const stale_notice =
  "Another tab had changed this plan, so your change wasn't made. Here's the latest."

pub fn open_file(tab: BrowserTab, name: Str, contents: Str) {
  tab.add_file(name, "application/json", contents)
  tab.type(css("input[type=file]"), name)
}

pub fn start_afresh(tab: BrowserTab) {
  for target in ["New", "Empty computer"] { tab.click(target) }
}

// The ticks at the edges of each match as it's drawn, in a track that's `ticks` wide.
pub fn extents(tab: BrowserTab, track: Str, bars: Str, ticks: Int = 60) -> List<(Int, Int)> {
  whole = tab.bounding_box(css(track))
  tab.bounding_boxes(css("{track} {bars}")).map(box => {
    left = (box.x - whole.x) / whole.width
    (nearest(left, ticks), nearest(left + box.width / whole.width, ticks))
  })
}

fn nearest(share: F64, ticks: Int) -> Int {
  (share * F64(ticks)).round().to_int() else panic("not a number")
}

// Where a tick of one of two cores is on the easel. Cores count from 1, as they do on the page.
pub fn spot(tab: BrowserTab, core: Int, tick: Int) -> (F64, F64) {
  easel = tab.bounding_box(css("#easel"))
  ((F64(tick) + 0.5) / 60.0 * easel.width, (F64(core) - 0.5) / 2.0 * easel.height)
}

pub fn point(tab: BrowserTab, core: Int, tick: Int) {
  (x, y) = spot(tab, core, tick)
  tab.point_at(css("#easel"), x, y)
}

pub fn begin_drag(tab: BrowserTab, core: Int, from: Int, to: Int) {
  point(tab, core, from)
  tab.pointer_down()
  point(tab, core, to)
}

pub fn drag(tab: BrowserTab, core: Int, from: Int, to: Int) {
  begin_drag(tab, core, from, to)
  tab.pointer_up()
}

// Touches whatever is now in the middle of the box.
pub fn tap_at(tab: BrowserTab, box: BoundingBox) {
  surface = css(if tab.count(css("dialog")) > 0 { "dialog" } else { "html" })
  whole = tab.bounding_box(surface)
  (x, y) = (box.x + box.width / 2.0 - whole.x, box.y + box.height / 2.0 - whole.y)
  tab.finger_down(surface, x, y)
  tab.finger_up()
}

pub fn idle(tab: BrowserTab) -> List<Text> { tab.texts(css(".idle")) }

pub fn enter(tab: BrowserTab, field: Str, text: Str) {
  tab.type(field, text)
  tab.press("enter")
}

pub fn periods(tab: BrowserTab, program: Int) -> Text {
  tab.texts(css(".periods[data-program='{program}']")).join("")
}

// The oldest comes first.
pub fn notices(tab: BrowserTab) -> List<Text> { tab.texts(css(".toast > span")).reversed() }

pub fn delays(tab: BrowserTab) -> List<Text> { tab.texts(css(".tab-label .badge")) }

pub fn problems(tab: BrowserTab) -> List<Text> { tab.texts(css("#problems .fault p")) }

// What the open chain's journey says, which is of its worst start until another is tried.
pub fn tried(tab: BrowserTab) -> Text { tab.texts(css("#tried")).join("") }
