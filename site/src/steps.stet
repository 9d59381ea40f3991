// A piece's four steps, each with its days.
import icons { Icon }
import ../../share/days { Day, day_text, distance_text, month_and_day, range_text }
import ../../share/plan { KilnStep, Plan, Span, Visit, Window }
import ../../share/pottery { Stage }

type Standing = done | current | later | off

data Wording { when: Text, detail: Text = "" }

pub view Steps(plan: Plan, stage: Stage, today: Day) {
  live next = if plan.glazing is :missed { Stage.finished } else { stage }

  <ol class="steps">
    <FiringStep
      title="First firing"
      step={plan.first_firing}
      is_next={@next is :raw}
      today={today}
    />
    <VisitStep
      title="Glaze"
      color="glazing"
      visit={plan.glazing}
      is_next={@next is :bisqued}
      today={today}
    />
    <FiringStep
      title="Second firing"
      step={plan.second_firing}
      is_next={@next is :glazed}
      today={today}
    />
    <VisitStep
      title="Collect"
      color="collecting"
      visit={plan.collecting}
      is_next={@next is :finished}
      today={today}
    />
  </ol>
}

view FiringStep(title: Str, step: KilnStep, is_next: Bool, today: Day) {
  live standing = standing_of(step is :done, step is :skipped, is_next)

  <Step title={title} color="kiln" standing={@standing} wording={firing_wording(step, today)}/>
}

view VisitStep(title: Str, color: Literal, visit: Visit, is_next: Bool, today: Day) {
  live has_run_out = visit is :earned(window) and window.last() is some(last) and last < today
  live standing =
    standing_of(visit is :done, visit is :missed | :not_earned or @has_run_out, is_next)

  <Step
    title={title}
    color={color}
    standing={@standing}
    wording={visit_wording(visit, is_next, today)}
  />
}

view Step(title: Str, color: Literal, standing: Standing, wording: Wording) {
  <li class="step-{color} is-{standing.name}" aria-current={if standing is :current { "step" }}>
    <span class="step-title">
      if standing is :done { <Icon name={icons.check}/> }
      {title}
    </span>
    <b>{wording.when}</b>
    <small>{wording.detail}</small>
  </li>
}

table standing_of(is_done: Bool, is_off: Bool, is_next: Bool) -> Standing {
  true | _    | _    => :done
  _    | true | _    => :off
  _    | _    | true => :current
  _    | _    | _    => :later
}

fn firing_wording(step: KilnStep, today: Day) -> Wording {
  match step {
    :done => Wording { when: "Done" }
    :booked(day) => Wording { when: day_text(day), detail: distance_text(day, today) }
    :not_posted => Wording { when: "No date yet", detail: "until staff post one" }
    :once_glazed => Wording { when: "Once glazed" }
    :skipped => Wording { when: "Skipped" }
  }
}

fn visit_wording(visit: Visit, is_next: Bool, today: Day) -> Wording {
  match visit {
    :done => Wording { when: "Done" }
    :any_day => Wording { when: if is_next { "Any day" } else { "Once fired" } }
    :earned(window) => window_wording(window, today)
    :missed => Wording { when: "Time ran out" }
    :not_earned => Wording { when: "No extra days" }
  }
}

fn window_wording(window: Window, today: Day) -> Wording {
  length = window.days.with_noun("day", "days")
  Span { first, last } = window.span else return Wording { when: length, detail: "once it's fired" }
  if today < first {
    return Wording { when: range_text(first, last), detail: length }
  }

  if today > last {
    return Wording { when: "Time ran out", detail: "on {month_and_day(last)}" }
  }

  left = last - today + 1
  Wording {
    when: "Until {month_and_day(last)}",
    detail: if left == 1 { "today is the last day" } else { "{left} days left" },
  }
}
