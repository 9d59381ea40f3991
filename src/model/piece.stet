// A piece of pottery, and how far along it is.
import /share/days { Day }
import /share/pottery { Description, FiringKind, Stage }

pub data Piece { id: Text, description: Description, begun_on: Day, progress: Progress }

// `since` is the day on which it began to wait for the kiln. A glazed piece remembers its first
// firing, in case it was marked glazed by mistake.
pub type Progress =
  | raw(since: Day)
  | bisqued(Fired)
  | glazed(since: Day, bisque: Fired)
  | finished(Fired)

// A piece came out of the kiln `on` one day. It was `due` on the day of the first firing that it
// could have been in, which is earlier if that one was canceled, ran late or left it out.
pub data Fired { on: Day, due: Day } where due <= on

pub fn Piece.stage(self) -> Stage {
  match @progress {
    :raw(_) => :raw
    :bisqued(_) => :bisqued
    :glazed(_, _) => :glazed
    :finished(_) => :finished
  }
}

// The kind of firing that a piece awaits, and the day since which it has.
pub fn Piece.awaited(self) -> (FiringKind, Day)? {
  match @progress {
    :raw(since) => (:bisque, since)
    :glazed(since, _) => (:glaze, since)
    else => none
  }
}

pub fn Piece.restart_wait(edit self, today: Day) {
  @progress = match @progress {
    :raw(_) => :raw(today)
    :glazed(_, bisque) => :glazed(today, bisque)
    else => panic("it awaits a firing")
  }
}

// The progress of a piece that's recorded `today`, when it has already reached this stage.
pub fn progress_at(stage: Stage, today: Day) -> Progress {
  fired = Fired { on: today, due: today }
  match stage {
    :raw => :raw(today)
    :bisqued => :bisqued(fired)
    :glazed => :glazed(today, fired)
    :finished => :finished(fired)
  }
}
