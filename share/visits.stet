// The days on which someone may come in, put together from the plans for all their pieces.
import ./days { Day }
import ./plan { Plan, Visit }

pub table Purpose | title: Str {
  glazing         | "Glaze"
  collecting      | "Collect"
}

// Days in a row, from `first` to `last`.
pub data Run { purpose: Purpose, first: Day, last: Day }

pub fn visit_for(plan: Plan, purpose: Purpose) -> Visit {
  match purpose {
    :glazing => plan.glazing
    :collecting => plan.collecting
  }
}

pub fn purposes_on(plans: [Plan], day: Day) -> List<Purpose> {
  Purpose.all.filter(purpose => plans.any(plan => visit_for(plan, purpose).spans(day)))
}

// The days after `last_day` that have dates, soonest first. Those that overlap or touch are joined.
pub fn extra_days(plans: [Plan], last_day: Day) -> List<Run> {
  Purpose.all
    .flat_map(purpose => joined(plans.filter_map(plan => run_after(plan, purpose, last_day))))
    .sorted_by(run => run.first)
}

fn run_after(plan: Plan, purpose: Purpose, last_day: Day) -> Run? {
  :earned(window) = visit_for(plan, purpose) else return none
  span = try window.span
  run = Run { purpose, first: max(span.first, last_day + 1), last: span.last }
  if run.first <= run.last { run } else { none }
}

fn joined(runs: [Run]) -> List<Run> {
  var merged = List<Run>()
  for run in runs.sorted_by(it => it.first) {
    if merged.last() is some(previous) and run.first <= previous.last + 1 {
      merged[merged.size - 1].last = max(previous.last, run.last)
    } else {
      merged.push(run)
    }
  }

  merged
}
