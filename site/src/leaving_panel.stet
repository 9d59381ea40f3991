// The top of a shelf's screen: the leaving date, and what follows from it.
import calls
import icons { Icon }
import time
import ../../share/days { Day, date_of, day_text, distance_text }
import ../../share/visits { extra_days, purposes_on }
import ../../src/departures
import ../../src/shelves { ShelfView }
import ./layout { Field, FormDialog }

pub view LeavingPanel(shelf: ShelfView) {
  var is_choosing = false

  if shelf.last_day is some(last_day) {
    <dl class="stats leaving">
      <div>
        <dt>"Last day as a member"</dt>
        <dd>{day_text(last_day, shelf.today)}</dd>
        <dd>
          {distance_text(last_day, shelf.today)}
          if shelf.may_change_last_day {
            " · "
            <button class="link" aria-label="Change the last day" on.click={@is_choosing = true}>
              "Change"
            </button>
          }
        </dd>
      </div>
      <TodayStat shelf={shelf} last_day={last_day}/>
      <ClearingStat shelf={shelf}/>
    </dl>
  } else {
    <div class="banner">
      <Icon name={icons.calendar_clock}/>
      <p>
        <b>"No leaving date. "</b>
        "Once there is one, each unfinished piece gets the days it needs for glazing and collecting."
      </p>
      <button on.click={@is_choosing = true}>"Give a leaving date"</button>
    </div>
  }
  if @is_choosing {
    <LastDayDialog shelf={shelf} on.close={@is_choosing = false}/>
  }
}

view TodayStat(shelf: ShelfView, last_day: Day) {
  live plans = shelf.pieces.map(piece => piece.plan)

  // On a closed day, the next visit can be in the middle of a run.
  live after = if shelf.calendar.is_open(shelf.today) { last_day } else { shelf.today }
  live next = extra_days(@plans, @after, shelf.calendar).first_where(run => run.first > shelf.today)

  <div>
    <dt>"Today"</dt>
    if shelf.today <= last_day {
      <dd>"Still a member"</dd>
      <dd>
        if shelf.calendar.never_closes() { "Welcome on any day" } else { "Welcome on any open day" }
      </dd>
    } else {
      <dd>
        match purposes_on(@plans, shelf.today, shelf.calendar) {
          [] => "No visit"
          [:glazing] => "Glazing only"
          [:collecting] => "Collecting only"
          else => "Glaze and collect"
        }
      </dd>
      if @next is some(next) {
        <dd>"Next: {next.purpose.title.lower_ascii()} from {day_text(next.first, shelf.today)}"</dd>
      }
    }
  </div>
}

view ClearingStat(shelf: ShelfView) {
  <div>
    <dt>"Shelf can be cleared from"</dt>
    if shelf.clear_on is some(day) {
      <dd>{day_text(day, shelf.today)}</dd>
      <dd>{distance_text(day, shelf.today)}</dd>
    } else {
      <dd>"No date yet"</dd>
      <dd>"It's kept until the firings it needs are posted"</dd>
    }
  </div>
}

view LastDayDialog(shelf: ShelfView, on.close) {
  var typed: time.Date? = shelf.last_day.map(day => date_of(day))
  live decision = calls.deciding_on(shelf.last_day)

  <FormDialog title="Leaving date" on.close={on.close()}>
    <form
      on.submit={
        await Server.departures.set_last_day(shelf.owner_id, @decision.seen, form)
        on.close()
      }
    >
      <p class="muted">
        "Pieces that are begun by this day earn the extra days they need. If a firing is canceled, those days move, and none are lost."
      </p>
      <Field label="Last day as a member" name="date" type="date" value={edit @typed} required/>
      if @typed is some(date) {
        <Preview owner_id={shelf.owner_id} date={date} today={shelf.today}/>
      }
      <footer>
        <button class="primary">"Save the date"</button>
        <button type="button" class="ghost" on.click={on.close()}>"Never mind"</button>
        if shelf.last_day is not none {
          <button
            type="button"
            class="end"
            on.click={
              await Server.departures.stay(shelf.owner_id, @decision.seen)
              on.close()
            }
          >
            "Not leaving after all"
          </button>
        }
      </footer>
    </form>
  </FormDialog>
}

view Preview(owner_id: Text, date: time.Date, today: Day) {
  live preview = Server.departures.preview(owner_id, date)

  if @preview.failure is some(refusal) {
    <p class="alert warning" role="status">{refusal.message}</p>
  }
  if @preview is some(preview) {
    <p class="alert" role="status">
      if preview.clear_on is some(day) {
        "With the kiln dates as they are, the shelf could be cleared from {day_text(day, today)}."
      } else {
        "Some pieces need a firing that isn't posted yet. The shelf is kept for them."
      }
    </p>
  }
}
