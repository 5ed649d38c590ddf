// Steps and questions that the page tests share. They take the cycle to have 60 ticks.
import test_tabs { BrowserTab, css }

// The ticks at the edges of each match as it's drawn, in a track that's `ticks` wide.
pub fn extents(tab: BrowserTab, track: Str, bars: Str, ticks: Int = 60) -> List<(Int, Int)> {
  whole = tab.bounding_box(css(track))
  tab.bounding_boxes(css("{track} {bars}")).map(box => {
    left = (box.x - whole.x) / whole.width
    (nearest(left, ticks), nearest(left + box.width / whole.width, ticks))
  })
}

fn nearest(share: F64, ticks: Int) -> Int {
  (share * F64(ticks)).round().to_int() else panic("not a number")
}
