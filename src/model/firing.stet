// The kiln's firings, the diary that they're posted in, and which of them a piece waits for.
import /share/days { Day }
import /share/opening { Calendar }
import /share/pottery { FiringKind, FiringStatus, Note }
import ./piece { Piece }

pub data Firing {
  kind: FiringKind,
  day: Day,
  note: Note = "",
  status: FiringStatus = :planned,
  left_out: List<Text> = [],  // the ids of the pieces that were waiting for it, but didn't go in
}

// The studio's dates as they stand `today`, which is all that a plan needs beyond its own shelf.
// That's every firing that was ever posted, in any order, and the `calendar` of open days. A firing
// can be on any day.
pub data Diary { firings: List<Firing>, today: Day, calendar: Calendar = Calendar {} }

// Whether a piece that has waited `since` that day can still go into this firing.
pub fn Firing.can_take(self, kind: FiringKind, since: Day) -> Bool {
  @status is :planned and @kind == kind and since <= @day
}

// The same, but also true if the firing has been canceled, or was done without the piece.
fn Firing.could_have_taken(self, piece_id: Text, kind: FiringKind, since: Day) -> Bool {
  @kind == kind and since <= @day and (@status is not :done or @left_out.has(piece_id))
}

// The day of the firing that the piece will go into, if one is posted.
pub fn Diary.next_firing(self, kind: FiringKind, since: Day) -> Day? {
  claim if result is some(day) {
    any firing in @firings { firing.can_take(kind, since) and firing.day == day }
  }

  claim every firing in @firings {
    if firing.can_take(kind, since) { result is some(day) and day <= firing.day }
  }

  @firings.filter(firing => firing.can_take(kind, since)).map(firing => firing.day).min()
}

// The day of the first firing that the piece could have been in. Canceling one doesn't move it.
pub fn Diary.first_due(self, piece_id: Text, kind: FiringKind, since: Day) -> Day? {
  claim if result is some(day) {
    any firing in @firings {
      firing.could_have_taken(piece_id, kind, since) and firing.day == day
    }
  }

  claim every firing in @firings {
    if firing.could_have_taken(piece_id, kind, since) { result is some(day) and day <= firing.day }
  }

  @firings
    .filter(firing => firing.could_have_taken(piece_id, kind, since))
    .map(firing => firing.day)
    .min()
}

// The day on which the piece should come out. An overdue firing can't be done before today.
pub fn Diary.expected_out(self, kind: FiringKind, since: Day) -> Day? {
  max(try @next_firing(kind, since), @today)
}

// Whether a piece that has been off its shelf since `off_on` has missed a firing that it awaited.
// One on the day that its wait began may have been over by then.
pub fn Diary.has_gone_without(self, piece: Piece, off_on: Day) -> Bool {
  (kind, since) = piece.awaited() else return false
  @firings.any(it => {
    it.kind == kind and match it.status {
      :done => since < it.day and not it.left_out.has(piece.id)
      :planned => off_on < it.day < @today  // Staff can mark a firing done days after it ran.
      :canceled => false
    }
  })
}

// A piece's wait for the kiln. `next` is the day of the firing that it will go into.
pub data Wait { kind: FiringKind, since: Day, next: Day? }

pub fn Diary.wait_of(self, piece: Piece) -> Wait? {
  (kind, since) = try piece.awaited()
  Wait { kind, since, next: @next_firing(kind, since) }
}

// Whether to load a piece into this firing. Once its day has come, that's every piece that it can
// take, even if an earlier firing is still waiting to be marked done.
pub fn Firing.loads(self, wait: Wait, today: Day) -> Bool {
  @can_take(wait.kind, wait.since) and (@day <= today or wait.next == @day)
}
