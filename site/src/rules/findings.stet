// Puts into words whatever fails.
import ./clashes { is_on_two_cores }
import ./grid { ProgramId }
import ./periods { listed_periods_decide }
import ./plan { Plan, Program }
import ./review { ChainReview, ProgramReview, Review, is_right, review_for, supply_of }
import ./words

// A chain is known by its place in the plan.
pub type Subject = clash(ProgramId) | budget(ProgramId) | chain(Int)
pub data Finding { subject: Subject, text: Text }

spec fn is_reported(findings: [Finding], subject: Subject) -> Bool {
  any finding in findings { finding.subject == subject }
}

// Whether the paint gives a program this fault.
spec fn is_fault_of(subject: Subject, program: Program, plan: Plan) -> Bool {
  match subject {
    :clash(id) => id == program.id
      and any tick in 0..plan.grid.cycle { is_on_two_cores(plan.grid, id, tick) }
    :budget(id) =>
      id == program.id and not supply_of(plan.grid, plan.switch_cost, program).is_always_served()
    :chain(_) => false
  }
}

pub fn findings_of(plan: Plan, review: Review) -> List<Finding> {
  // The page says that every check passes when there are no findings.
  claim result.is_empty()
    == (review.programs.all(it => it.passes) and review.chains.all(it => it.passes))

  // Every fault is listed, even if its program has another, and nothing else is.
  claim every subject: Subject {
    if review.is_of(plan) {
      is_reported(result, subject) == match subject {
        :chain(index) => 0 <= index < review.chains.size and not review.chains[index].passes
        else => any program in plan.programs { is_fault_of(subject, program, plan) }
      }
    }
  }

  var found = List<Finding>()
  for at, it in review.programs {
    invariant found.is_empty() == review.programs[..at].all(done => done.passes)
    invariant every subject: Subject {
      if review.is_of(plan) {
        is_reported(found, subject)
          == any done in 0..at { is_fault_of(subject, plan.programs[done], plan) }
      }
    }

    if not it.passes { found.append(program_findings(plan, it)) }
  }

  spec of_programs = found
  for index, it in review.chains {
    // The programs' findings stay, and each failing chain so far has been added.
    invariant every subject: Subject {
      is_reported(found, subject)
        == (is_reported(of_programs, subject)
          or (subject is :chain(done) and 0 <= done < index and not review.chains[done].passes))
    }

    if it.passes { continue }
    found.push(Finding { subject: :chain(index), text: chain_fault(plan, review, it) })
  }

  found
}

fn program_findings(plan: Plan, failed: ProgramReview) -> List<Finding> {
  claim not result.is_empty()
  claim every subject: Subject {
    if is_right(failed, plan.grid, plan.switch_cost) and not failed.passes {
      is_reported(result, subject) == is_fault_of(subject, failed.program, plan)
    }
  }

  spec supply = supply_of(plan.grid, plan.switch_cost, failed.program)
  prove if is_right(failed, plan.grid, plan.switch_cost) {
    supply.is_always_served() == failed.periods.all(period => period.granted >= supply.budget)
  } by {
    listed_periods_decide(supply, failed.periods)
  }

  prove if is_right(failed, plan.grid, plan.switch_cost) and failed.clashes.first() is some(clash) {
    is_on_two_cores(plan.grid, failed.program.id, clash.start)
  }

  var found = List<Finding>()
  if not failed.clashes.is_empty() {
    found.push(Finding { subject: :clash(failed.program.id), text: clash_fault(failed) })
  }

  if failed.clashes.is_empty() or failed.leanest().granted < failed.program.budget {
    found.push(Finding {
      subject: :budget(failed.program.id),
      text: budget_fault(plan.grid.cycle, failed),
    })
  }

  found
}

fn clash_fault(failed: ProgramReview) -> Text {
  ranges = failed.clashes.map(clash => words.tick_range(clash.start, clash.length))
  "{failed.program.name} is on two cores at once, at {ranges.join(", ")}."
}

fn budget_fault(cycle: Int, failed: ProgramReview) -> Text {
  (program, leanest) = (failed.program, failed.leanest())
  short_count = failed.periods.count(period => period.granted < program.budget)
  "{program.name} is {words.ticks(program.budget - leanest.granted)} short"
    + " in the period from {words.moment(leanest.start, cycle)}."
    + if short_count > 1 {
      " In all, {short_count} of its {failed.periods.size} periods are short."
    } else {
      ""
    }
}

pub fn chain_fault(plan: Plan, review: Review, failed: ChainReview) -> Text {
  (name, limit) = (failed.chain.name, failed.chain.limit)
  match failed.delay {
    :no_steps => "{name} has no programs in it yet."
    :blocked(id) =>
      "{name} never reaches its output, since {plan.name_of(id)} never gets its budget."
    :too_many_starts =>
      "{name} takes too long to repeat to be checked. Try periods that divide the cycle."
    :found(worst) if worst.delay > limit => {
      "{name} can take {words.ticks(worst.delay)}, which is {worst.delay - limit} over its limit."
    }
    :found(_) => {
      id = failed.chain.steps.first_where(step => not review_for(review.programs, step).passes)
        else panic("a chain within its limit fails only if a program does")
      "{name} is within its limit, but relies on {plan.name_of(id)}, which fails."
    }
  }
}
