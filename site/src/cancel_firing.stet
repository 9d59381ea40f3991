// Canceling a firing, with a look at whom it would delay.
import router
import time
import widgets/toasts
import ../../share/days { Day, date_of, date_text, day_text }
import ../../src/firings
import ../../src/kiln { ListedFiring }
import ./layout { Field, FormButtons, FormDialog }

pub view CancelFiringDialog(firing: ListedFiring, today: Day, on.close) {
  var instead: time.Date? = none
  live delays = Server.firings.delays_if_canceled(firing.id, @instead)

  <FormDialog
    title="Cancel the {firing.kind.noun} on {day_text(firing.day, today)}?"
    on.close={on.close()}
  >
    <form
      on.submit={
        await Server.firings.cancel(firing.id, form)
        toasts.show("The firing is canceled.")
        router.push("/kiln")
      }
    >
      <p class="muted">
        "Its pieces wait for the next one, and each keeps its days for glazing and collecting."
      </p>
      <Field
        label="Fire instead on (optional)"
        name="date"
        type="date"
        min="{date_of(firing.day + 1)}"
        value={edit @instead}
      />
      if @delays.failure is some(refusal) {
        <p class="alert warning" role="status">{refusal.message}</p>
      }
      if @delays is some(delays) {
        if delays.is_empty() {
          <p class="alert">"This delays nobody who is leaving."</p>
        } else {
          <h3>"When their shelves could be cleared"</h3>
          <ul class="list delays">
            for delay in delays {
              <li>
                <div>{delay.owner_name}</div> <span>
                  " {change_text(delay.was, delay.becomes, today)}"
                </span>
              </li>
            }
          </ul>
        }
      }
      <FormButtons accept="Cancel the firing" on.close={on.close()}/>
    </form>
  </FormDialog>
}

fn change_text(was: Day?, becomes: Day?, today: Day) -> Text {
  if was == becomes {
    "still {short_text(was, today)}"
  } else {
    "{short_text(was, today)} → {short_text(becomes, today)}"
  }
}

fn short_text(day: Day?, today: Day) -> Text { day.map(it => date_text(it, today)) else "no date" }
