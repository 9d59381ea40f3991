// Days on which the studio is closed, whatever its opening days are.
import /share/days { Day }
import /share/pottery { Note }

pub data Closure { first: Day, last: Day, posted_on: Day, note: Note = "" } where first <= last

pub fn Closure.overlaps(self, first: Day, last: Day) -> Bool { @first <= last and first <= @last }

// Each day that one of these covers, with the day on which that one was posted.
pub fn closed_days(closures: [Closure]) -> Map<Day, Day> {
  claim every day: Day {
    match result.get(day) {
      some(posted_on) => any it in closures {
        it.first <= day <= it.last and it.posted_on == posted_on
      }
      none => every it in closures { not (it.first <= day <= it.last) }
    }
  }

  var closed = Map<Day, Day>()
  for closure in closures {
    for day in closure.first..closure.last + 1 { closed[day] = closure.posted_on }
  }

  closed
}
