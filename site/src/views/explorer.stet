// Shows a chain from its worst start, and lets any other start be tried.
import ../rules/delays { Worst }
import ../rules/plan { Name, Steps }
import ../rules/review { ChainReview }
import ../rules/tracing { Column, Trace, profile }
import ../rules/words
import ../state/shown
import ./journey { Journey }
import ./lanes { Lane, Ruler, Scale }

// A chain has no id, and another may take its place, so this is how a start knows its own.
data Identity { plan: Name, chain: Name, steps: Steps }
data Trial { on: Identity, start: Int }

pub view Explorer(verdict: ChainReview, worst: Worst) {
  var last_trial: Trial? = none
  live identity = Identity {
    plan: shown.plan.title,
    chain: verdict.chain.name,
    steps: verdict.chain.steps,
  }

  live tried = match @last_trial {
    some(trial) if trial.on == @identity and trial.start < worst.repeat => some(trial.start)
    else => none
  }

  live start = @tried else worst.start
  live route = Trace.of(verdict.rhythms, @start, shown.plan.grid.cycle)
  live columns = profile(verdict.rhythms, worst.repeat)

  fn try_start(tick: Int) { @last_trial = Trial { on: @identity, start: tick } }

  <Journey chain={verdict.chain} route={@route}/>
  <div class="starts">
    <div class="caption">
      <p id="tried">
        "A change in {words.moment(@start, shown.plan.grid.cycle)} reaches the output "
        "after {words.ticks(@route.arrival - @start)}."
      </p>
      <button class="small" disabled={@tried is none} on.click={@last_trial = none}>
        "Back to the worst"
      </button>
    </div>
    <Lane>
      view heading() { <span>"Delay"</span> <small>"from each start"</small> }
      <Chart
        columns={@columns}
        start={@start}
        limit={verdict.chain.limit}
        longest={worst.delay}
        on.pick={try_start(value)}
      />
    </Lane>
    <Ruler scale={Scale { to: worst.repeat }} room={8}/>
    <Lane>
      view heading() { <label for="start">"Try a start"</label> }
      <input
        id="start"
        type="range"
        min="0"
        max={worst.repeat - 1}
        value={@start}
        on.input={try_start(value)}
      />
    </Lane>
  </div>
}

// The slider under this does the same for the keys and for screen readers.
view Chart(columns: [Column], start: Int, limit: Int, longest: Int, on.pick: Int) {
  // A limit that's far above every delay is left out, since it would flatten them.
  shows_limit = limit <= 3 * longest
  height = Scale { to: if shows_limit { max(limit, longest) } else { longest } }

  <div class="chart" aria-hidden="true">
    for index, column in columns key index {
      <div
        class="column"
        class.over={column.delay > limit}
        class.picked={column.start == start}
        on.pointerdown={on.pick(column.start)}
      >
        <div style.height="{height.percent(column.delay)}%"></div>
      </div>
    }
    if shows_limit {
      <div class="limit" style.bottom="{height.percent(limit)}%">"limit {limit}"</div>
    }
  </div>
}
