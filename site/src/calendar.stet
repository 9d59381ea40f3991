// A departing member's last weeks, as a list of their extra days and as a calendar.
import icons { Icon }
import ../../share/days { Day, date_of, day_text, month }
import ../../share/opening { Calendar, open_range_text }
import ../../share/plan { Plan }
import ../../share/visits { extra_days, purposes_on }

const max_weeks = 10

pub view ExtraDays(
  plans: List<Plan>,
  last_day: Day,
  today: Day,
  clear_on: Day?,
  calendar: Calendar,
) {
  live runs = extra_days(plans, last_day, calendar).filter(run => run.last >= today)

  <div class="card stack">
    <h2>"Extra days"</h2>
    if @runs.is_empty() and clear_on is not none {
      <p class="muted">
        if today <= last_day { "None are needed." } else { "None are left." }
      </p>
    }
    if not @runs.is_empty() {
      <ul class="runs">
        for run in @runs key (run.purpose, run.first) {
          <li class={run.purpose.name}>
            "{run.purpose.title} "
            <b>
              {open_range_text(
                run.first,
                run.last,
                calendar.open_between(run.first, run.last),
                today,
              )}
            </b>
          </li>
        }
      </ul>
    }
    if clear_on is none {
      <p class="muted">"Some days get their dates when a firing is posted."</p>
    }
    <Weeks plans={plans} last_day={last_day} today={today} clear_on={clear_on} calendar={calendar}/>
  </div>
}

// It begins with this week, or the week before the last day if that's later.
view Weeks(plans: List<Plan>, last_day: Day, today: Day, clear_on: Day?, calendar: Calendar) {
  live first = monday_of(max(today, last_day - 7))
  live end = extra_days(plans, last_day, calendar).map(run => run.last).max() else last_day
  live weeks = ((max(@end, clear_on else last_day) - @first) / 7 + 1).clamp(2, max_weeks)
  live last = @first + 7 * @weeks - 1
  live runs_on =
    max(@end, clear_on else last_day) > @last or plans.any(it => is_fired_after(it, @last))

  <div class="calendar" role="group" aria-label="Calendar">
    for name in ["Mon", "Tue", "Wed", "Thu", "Fri", "Sat", "Sun"] {
      <small aria-hidden="true">{name}</small>
    }
    for day in @first..=@last {
      marks = marks_on(plans, day, last_day, clear_on, calendar)

      // A square never gives its year, so its date is written as if it were today's.
      <span
        role="img"
        aria-label="{day_text(day, day)}: {marks.text()}"
        aria-current={if day == today { "date" }}
        class="day"
        class.member={marks.is_member}
        class.glazing={marks.may_glaze}
        class.collecting={marks.may_collect}
        class.closed={marks.is_closed}
        class.past={day < today}
      >
        if day == @first or date_of(day).day == 1 { <i>{month(day)}</i> }
        "{date_of(day).day}"
        if marks.has_firing { <Icon name={icons.flame}/> }
        if marks.is_cleared { <Icon name={icons.archive}/> }
      </span>
    }
  </div>
  if @runs_on {
    <p class="runs-on">"The calendar ends on {day_text(@last, today)}, but the plan runs on."</p>
  }
  <p class="legend" aria-hidden="true">
    <span><i class="member"></i>"Member"</span>
    <span><i class="glazing"></i>"Glaze"</span>
    <span><i class="collecting"></i>"Collect"</span>
    if not calendar.never_closes() { <span><i class="closed"></i>"Closed"</span> }
    <span><Icon name={icons.flame}/>"Firing"</span>
    <span><Icon name={icons.archive}/>"Shelf cleared"</span>
  </p>
}

fn is_fired_after(plan: Plan, last: Day) -> Bool {
  [plan.first_firing, plan.second_firing].any(step => step is :booked(day) and day > last)
}

data Marks {
  is_member: Bool,
  is_closed: Bool,
  may_glaze: Bool,
  may_collect: Bool,
  has_firing: Bool,
  is_cleared: Bool,
}

fn marks_on(plans: [Plan], day: Day, last_day: Day, clear_on: Day?, calendar: Calendar) -> Marks {
  purposes = purposes_on(plans, day, calendar)
  Marks {
    is_member: day <= last_day,
    is_closed: not calendar.is_open(day),
    may_glaze: day > last_day and purposes.has(:glazing),
    may_collect: day > last_day and purposes.has(:collecting),
    has_firing: plans.any(
      it => it.first_firing == :booked(day) or it.second_firing == :booked(day)
    ),
    is_cleared: clear_on == day,
  }
}

// What a screen reader says of a day.
fn Marks.text(self) -> Text {
  var words = List<Text>()
  if @is_member { words.push("member") }
  if @is_closed { words.push("closed") }
  if @may_glaze { words.push("glaze") }
  if @may_collect { words.push("collect") }
  if @has_firing { words.push("firing") }
  if @is_cleared { words.push("shelf cleared") }
  if words.is_empty() { "no visit" } else { words.join(", ") }
}

fn monday_of(day: Day) -> Day { day - (date_of(day).weekday() - 1) }
