// A piece's four steps, each with its days.
import icons { Icon }
import ../../share/days { Day, date_text, day_text, distance_text, range_text }
import ../../share/opening { Calendar }
import ../../share/plan { KilnStep, Plan, Span, Visit, Window }
import ../../share/pottery { Stage }

type Standing = done | current | later | off

data Wording { when: Text, detail: Text = "" }

pub view Steps(plan: Plan, stage: Stage, today: Day, calendar: Calendar) {
  live next = if plan.glazing is :missed { Stage.finished } else { stage }

  <ol class="steps">
    <FiringStep
      title="First firing"
      step={plan.first_firing}
      is_next={@next is :raw}
      today={today}
    />
    <VisitStep
      title="Glaze"
      color="glazing"
      visit={plan.glazing}
      is_next={@next is :bisqued}
      today={today}
      calendar={calendar}
    />
    <FiringStep
      title="Second firing"
      step={plan.second_firing}
      is_next={@next is :glazed}
      today={today}
    />
    <VisitStep
      title="Collect"
      color="collecting"
      visit={plan.collecting}
      is_next={@next is :finished}
      today={today}
      calendar={calendar}
    />
  </ol>
}

view FiringStep(title: Str, step: KilnStep, is_next: Bool, today: Day) {
  live standing = standing_of(step is :done, step is :skipped, is_next)

  <Step title={title} color="kiln" standing={@standing} wording={firing_wording(step, today)}/>
}

view VisitStep(
  title: Str,
  color: Literal,
  visit: Visit,
  is_next: Bool,
  today: Day,
  calendar: Calendar,
) {
  live has_run_out = visit is :earned(window) and window.last() is some(last) and last < today
  live standing =
    standing_of(visit is :done, visit is :missed | :not_earned or @has_run_out, is_next)

  <Step
    title={title}
    color={color}
    standing={@standing}
    wording={visit_wording(visit, is_next, today, calendar)}
  />
}

view Step(title: Str, color: Literal, standing: Standing, wording: Wording) {
  <li class="step-{color} is-{standing.name}" aria-current={if standing is :current { "step" }}>
    <span class="step-title">
      if standing is :done { <Icon name={icons.check}/> }
      {title}
    </span>
    <b>{wording.when}</b>
    <small>{wording.detail}</small>
  </li>
}

table standing_of(is_done: Bool, is_off: Bool, is_next: Bool) -> Standing {
  true | _    | _    => :done
  _    | true | _    => :off
  _    | _    | true => :current
  _    | _    | _    => :later
}

fn firing_wording(step: KilnStep, today: Day) -> Wording {
  match step {
    :done => Wording { when: "Done" }
    :booked(day) => Wording { when: day_text(day, today), detail: distance_text(day, today) }
    :not_posted => Wording { when: "No date yet", detail: "until staff post one" }
    :once_glazed => Wording { when: "Once glazed" }
    :skipped => Wording { when: "Skipped" }
  }
}

fn visit_wording(visit: Visit, is_next: Bool, today: Day, calendar: Calendar) -> Wording {
  match visit {
    :done => Wording { when: "Done" }
    :any_day if not is_next => Wording { when: "Once fired" }
    :any_day => Wording { when: if calendar.never_closes() { "Any day" } else { "Any open day" } }
    :earned(window) => window_wording(window, today, calendar)
    :missed => Wording { when: "Time ran out" }
    :not_earned => Wording { when: "No extra days" }
  }
}

fn window_wording(window: Window, today: Day, calendar: Calendar) -> Wording {
  length = window.days.with_noun("day", "days")
  Span { first, last } = window.span else return Wording { when: length, detail: "once it's fired" }
  if today > last {
    return Wording { when: "Time ran out", detail: "on {date_text(last, today)}" }
  }

  (spans_closed_days, open_length) = (window.days < last - first + 1, "{window.days} open days")
  if today < first {
    return Wording {
      when: range_text(first, last, today),
      detail: if spans_closed_days { open_length } else { length },
    }
  }

  Wording {
    when: "Until {date_text(last, today)}",
    detail: match (spans_closed_days, today == last) {
      (false, true) => "today is the last day"
      (false, false) => "{last - today + 1} days left"
      (true, true) => "today is the last of {open_length}"
      (true, false) => "{calendar.open_between(today, last)} of {open_length} left"
    },
  }
}
