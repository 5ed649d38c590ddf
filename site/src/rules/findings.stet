// Puts into words whatever fails.
import ./grid { Grid, ProgramId }
import ./plan { Plan }
import ./review { ChainReview, ProgramReview, Review, review_for }
import ./words

// A chain is known by its place in the plan.
pub type Subject = clash(ProgramId) | budget(ProgramId) | chain(Int)
pub data Finding { subject: Subject, text: Text }

pub fn findings_of(plan: Plan, review: Review) -> List<Finding> {
  // The page says that every check passes when there are no findings.
  claim if result.is_empty() {
    review.programs.all(it => it.passes) and review.chains.all(it => it.passes)
  }

  var found = List<Finding>()
  for it in review.programs {
    if not it.passes { found.append(program_findings(plan.grid, it)) }
  }

  for index, it in review.chains {
    if it.passes { continue }
    found.push(Finding { subject: :chain(index), text: chain_fault(plan, review, it) })
  }

  found
}

fn program_findings(grid: Grid, failed: ProgramReview) -> List<Finding> {
  claim not result.is_empty()

  var found = List<Finding>()
  if not failed.clashes.is_empty() {
    found.push(Finding { subject: :clash(failed.program.id), text: clash_fault(failed) })
  }

  if failed.clashes.is_empty() or failed.leanest().granted < failed.program.budget {
    found.push(Finding {
      subject: :budget(failed.program.id),
      text: budget_fault(grid.cycle, failed),
    })
  }

  found
}

fn clash_fault(failed: ProgramReview) -> Text {
  ranges = failed.clashes.map(clash => words.tick_range(clash.start, clash.length))
  "{failed.program.name} is on two cores at once, at {ranges.join(", ")}."
}

fn budget_fault(cycle: Int, failed: ProgramReview) -> Text {
  (program, leanest) = (failed.program, failed.leanest())
  short_count = failed.periods.count(period => period.granted < program.budget)
  "{program.name} is {words.ticks(program.budget - leanest.granted)} short"
    + " in the period from {words.moment(leanest.start, cycle)}."
    + if short_count > 1 {
      " In all, {short_count} of its {failed.periods.size} periods are short."
    } else {
      ""
    }
}

pub fn chain_fault(plan: Plan, review: Review, failed: ChainReview) -> Text {
  (name, limit) = (failed.chain.name, failed.chain.limit)
  match failed.delay {
    :no_steps => "{name} has no programs in it yet."
    :blocked(id) =>
      "{name} never reaches its output, since {plan.name_of(id)} never gets its budget."
    :too_many_starts =>
      "{name} takes too long to repeat to be checked. Try periods that divide the cycle."
    :found(worst) if worst.delay > limit => {
      "{name} can take {words.ticks(worst.delay)}, which is {worst.delay - limit} over its limit."
    }
    :found(_) => {
      id = failed.chain.steps.first_where(step => not review_for(review.programs, step).passes)
        else panic("a chain within its limit fails only if a program does")
      "{name} is within its limit, but relies on {plan.name_of(id)}, which fails."
    }
  }
}
