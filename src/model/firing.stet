// A date on which the kiln is fired.
import /share/days { Day }
import /share/pottery { FiringKind, FiringStatus, Note }

pub data Firing { kind: FiringKind, day: Day, note: Note = "", status: FiringStatus = :planned }
