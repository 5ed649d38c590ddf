// Shows a chain from its worst start, and lets any other start be tried.
import ../rules/delays { Worst }
import ../rules/review { ChainReview }
import ../rules/tracing { Column, Trace, profile }
import ../rules/words
import ../state/shown
import ./journey { Journey }
import ./lanes { Lane, Ruler, Scale }

pub view Explorer(verdict: ChainReview, worst: Worst) {
  var tried: Int? = none
  live start = if @tried is some(tick) and tick < worst.repeat { tick } else { worst.start }
  live route = Trace.of(verdict.rhythms, @start, shown.plan.grid.cycle)
  live columns = profile(verdict.rhythms, worst.repeat)

  <Journey chain={verdict.chain} route={@route}/>
  <div class="starts">
    <div class="caption">
      <p id="tried">
        "A change in {words.moment(@start, shown.plan.grid.cycle)} reaches the output "
        "after {words.ticks(@route.arrival - @start)}."
      </p>
      <button class="small" disabled={@tried is none} on.click={@tried = none}>
        "Back to the worst"
      </button>
    </div>
    <Lane>
      view heading() { <span>"Delay"</span> <small>"from each start"</small> }
      <Chart
        columns={@columns}
        start={@start}
        limit={verdict.chain.limit}
        longest={worst.delay}
        on.pick={@tried = value}
      />
    </Lane>
    <Ruler scale={Scale { to: worst.repeat }} room={8}/>
    <Lane>
      view heading() { <label for="start">"Try a start"</label> }
      <input
        id="start"
        type="range"
        min="0"
        max={worst.repeat - 1}
        value={@start}
        on.input={@tried = value}
      />
    </Lane>
  </div>
}

// The slider under this does the same for the keys and for screen readers.
view Chart(columns: [Column], start: Int, limit: Int, longest: Int, on.pick: Int) {
  // A limit that's far above every delay is left out, since it would flatten them.
  shows_limit = limit <= 3 * longest
  height = Scale { to: if shows_limit { max(limit, longest) } else { longest } }

  <div class="chart" aria-hidden="true">
    for index, column in columns key index {
      <div
        class="column"
        class.over={column.delay > limit}
        class.picked={column.start == start}
        on.pointerdown={on.pick(column.start)}
      >
        <div style.height="{height.percent(column.delay)}%"></div>
      </div>
    }
    if shows_limit {
      <div class="limit" style.bottom="{height.percent(limit)}%">"limit {limit}"</div>
    }
  </div>
}
