// The chains, with a tab for each.
import icons { Icon }
import widgets/tabs
import ../rules/delays { Worst }
import ../rules/findings { chain_fault }
import ../rules/review { ChainReview }
import ../rules/words
import ../state/chaining
import ../state/document
import ../state/shown
import ./chain_editor { ChainEditor }
import ./explorer { Explorer }

pub view Chains() {
  live places: List<Int> = List.filled_by(shown.verdicts.chains.size, index => index)

  <section id="chains" class="panel" tabindex="-1">
    <header>
      <h2>"From sensor to output"</h2>
      <button class="small end" disabled={not chaining.can_add} on.click={chaining.add()}>
        <Icon name={icons.plus}/>"Add a chain"
      </button>
    </header>
    if shown.verdicts.chains.get(chaining.opened) is some(verdict) {
      <tabs.Tabs
        id="chain"
        aria-label="Chains"
        items={@places}
        selected={chaining.opened}
        on.select={chaining.open(value)}
      >
        view label(index) {
          if shown.verdicts.chains.get(index) is some(it) { <TabLabel verdict={it}/> }
        }
      </tabs.Tabs>
      <tabs.Panel id="chain" class="chain">
        // Another tab may put a different chain here, which mustn't get what's half entered.
        <OpenChain key={(chaining.opened, document.outside_changes)} verdict={verdict}/>
      </tabs.Panel>
    } else {
      <p class="hint">
        "A chain lists the programs that data passes through. Add one to find its longest delay."
      </p>
    }
  </section>
}

view TabLabel(verdict: ChainReview) {
  <span class="tab-label" class.fault={not verdict.passes}>
    <Icon name={if verdict.passes { icons.circle_check } else { icons.triangle_alert }}/>
    <span class="clipped">{verdict.chain.name}</span>
    if verdict.delay is :found(worst) {
      <span class="badge" class.danger={not verdict.passes} aria-hidden="true">
        "{worst.delay} / {verdict.chain.limit}"
      </span>
    }
  </span>
}

// The fields come first, so that they stay put when the results change size.
view OpenChain(verdict: ChainReview) {
  <ChainEditor chain={verdict.chain}/>
  if verdict.delay is :found(worst) {
    <Figures worst={worst} limit={verdict.chain.limit}/>
    <Explorer verdict={verdict} worst={worst}/>
  }
  if not verdict.passes {
    <p class="alert danger">{chain_fault(shown.plan, shown.verdicts, verdict)}</p>
  }
}

view Figures(worst: Worst, limit: Int) {
  margin = (limit - worst.delay).abs()

  <dl class="figures">
    <Figure label="Longest delay" text={words.ticks(worst.delay)} ticks={worst.delay}/>
    <Figure
      label="When the sensor changes in"
      text={words.moment(worst.start, shown.plan.grid.cycle)}
      ticks={worst.start}
    />
    <Figure
      label={if worst.delay > limit { "Over the limit by" } else { "To spare" }}
      text={words.ticks(margin)}
      ticks={margin}
    />
  </dl>
}

view Figure(label: Str, text: Str, ticks: Int) {
  <div>
    <dt class="hint">{label}</dt>
    <dd><strong>{text}</strong>" {words.milliseconds(ticks, shown.plan.tick_length)} ms"</dd>
  </div>
}
