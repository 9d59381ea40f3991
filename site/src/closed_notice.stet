// What a shelf and Today say on a closed day.
import ../../share/days { Day, day_text, distance_text }

pub view ClosedNotice(reopens_on: Day?, today: Day) {
  if reopens_on is some(day) {
    <p class="alert warning closed-notice">
      <b>"The studio is closed today. "</b>
      "It opens again on {day_text(day, today)} ({distance_text(day, today)})."
    </p>
  }
}
