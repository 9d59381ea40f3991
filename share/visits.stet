// The days on which someone may come in, put together from the plans for all their pieces.
import ./days { Day }
import ./opening { Calendar }
import ./plan { Plan, Visit }

pub table Purpose | title: Str {
  glazing         | "Glaze"
  collecting      | "Collect"
}

// Every open day from `first` to `last`, which are both open.
pub data Run { purpose: Purpose, first: Day, last: Day }

pub fn visit_for(plan: Plan, purpose: Purpose) -> Visit {
  match purpose {
    :glazing => plan.glazing
    :collecting => plan.collecting
  }
}

pub fn purposes_on(plans: [Plan], day: Day, calendar: Calendar) -> List<Purpose> {
  if not calendar.is_open(day) { return [] }
  Purpose.all.filter(purpose => plans.any(plan => visit_for(plan, purpose).spans(day)))
}

// The days after `last_day` that have dates, soonest first. Runs with no open day between them
// are joined.
pub fn extra_days(plans: [Plan], last_day: Day, calendar: Calendar) -> List<Run> {
  start = calendar.next_open(last_day)
  Purpose.all
    .flat_map(purpose => joined(plans.filter_map(plan => run_from(plan, purpose, start)), calendar))
    .sorted_by(run => run.first)
}

fn run_from(plan: Plan, purpose: Purpose, start: Day) -> Run? {
  :earned(window) = visit_for(plan, purpose) else return none
  span = try window.span
  run = Run { purpose, first: max(span.first, start), last: span.last }
  if run.first <= run.last { run } else { none }
}

fn joined(runs: [Run], calendar: Calendar) -> List<Run> {
  var merged = List<Run>()
  for run in runs.sorted_by(it => it.first) {
    if merged.last() is some(previous) and run.first <= calendar.next_open(previous.last) {
      merged[merged.size - 1].last = max(previous.last, run.last)
    } else {
      merged.push(run)
    }
  }

  merged
}
