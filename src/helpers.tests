// What the scenes share. Each starts on Monday, March 1, 2027, just after 09:00 UTC.
import time
import server/scenarios { TestClient }
import ../share/days { Day, date_of, day_of }
import ../share/pottery { FiringKind }
import ./kiln

// The count runs on into April, so `march(32)` is April 1, and `march(0)` is February 28.
pub fn march(number: Int) -> Day {
  day_of(time.Date { year: 2027, month: 3, day: 1 }) + number - 1
}

pub fn post_firing(staff: TestClient, kind: FiringKind, day: Day) {
  staff.send(Server.kiln.post(kind, date_of(day), 1, ""))
}
