// Runs a kiln at random, and watches what happens to one piece's days.
import /share/pottery { Description, FiringKind }
import ./piece { Progress }

type Few = Int where 0 <= it <= 3
type LastDay = Int where 0 <= it <= 20
type Step = post(FiringKind, Few) | cancel(Few) | finish(Few, is_left_out: Bool) | sleep

fn shelf_with(progress: Progress, last_day: Day) -> Shelf {
  Shelf {
    leaving: Leaving { last_day, given_on: 0, allowance: Allowance {} },
    pieces: [Piece { id: "mug", description: Description { name: "Mug" }, begun_on: 0, progress }],
  }
}

fn take_step(edit shelf: Shelf, edit diary: Diary, step: Step) {
  match step {
    :post(kind, ahead) => diary.firings.push(Firing { kind, day: diary.today + ahead })
    :cancel(i) => if diary.firings.get(i)?.status == :planned {
      diary.firings[i].status = :canceled
    }
    :finish(i, is_left_out) => {
      firing = copy (diary.firings.get(i) else return)
      if firing.status is not :planned or firing.day > diary.today { return }
      left_out: List<Text> = if is_left_out { ["mug"] } else { [] }
      shelf.fire(firing, left_out, diary)
      diary.firings[i] = Firing { ..firing, status: :done, left_out }
    }
    :sleep => diary.today += 1
  }
}

test "nothing that happens to the kiln takes a day from a piece" (
  steps: List<Step>,
  last_day: LastDay,
  is_glazed: Bool,
) {
  progress: Progress = if is_glazed { :glazed(0, Fired { on: 0, due: 0 }) } else { :raw(0) }
  var shelf = shelf_with(progress, last_day), diary = Diary { firings: [], today: 0 }
  for step in steps {
    was = copy shelf.plans(diary)[0]
    take_step(edit shelf, edit diary, step)
    now = copy shelf.plans(diary)[0]
    has_run_out = now.glazing is :missed and (step is :sleep or was.glazing is :missed)
    expect now.glazing.days() >= was.glazing.days() or has_run_out
    expect now.collecting.days() >= was.collecting.days()
  }
}

test "a piece that's left out on the day that it was recorded loses no days" {
  var shelf = shelf_with(:raw(0), 20), diary = Diary { firings: [], today: 0 }
  steps: List<Step> = [:post(:bisque, 0), :post(:bisque, 3), :finish(0, true)]
  for step in steps { take_step(edit shelf, edit diary, step) }
  expect shelf.plans(diary)[0].glazing.days() == 20
}

test "a shelf remembers the last 200 pieces that left it, taken off or left behind" {
  var shelf = Shelf {}
  for i in 0..202 {
    shelf.add(Piece { ..shelf_with(:raw(0), 20).pieces[0], id: "{i}" })
    if i < 201 { shelf.take_off(0, :collected, 0) }
  }

  expect shelf.past.map(it => it.piece.id) == List.filled_by(200, i => "{200 - i}")
  shelf.release(0)
  expect shelf.past.map(it => it.piece.id) == List.filled_by(200, i => "{201 - i}")
}

// What happens on one day, in this order. A firing that's posted is for that day or the next few.
data Doings { posts: Few?, moves_piece: Few, finishes: Few?, cancels: Few? }

test "a piece is never fired on a day that it spent off its shelf" (
  days: [Doings; 8],
  is_glazed: Bool,
) {
  progress: Progress = if is_glazed { :glazed(0, Fired { on: 0, due: 0 }) } else { :raw(0) }
  kind: FiringKind = if is_glazed { :glaze } else { :bisque }
  var shelf = shelf_with(progress, 20), diary = Diary { firings: [], today: 0 }
  var days_on_shelf = Set<Day>()
  for doings in days {
    if doings.posts is some(ahead) { take_step(edit shelf, edit diary, :post(kind, ahead)) }
    if not shelf.pieces.is_empty() or doings.moves_piece > 0 { days_on_shelf.add(diary.today) }
    for _ in 0..doings.moves_piece {
      if shelf.pieces.is_empty() {
        shelf.put_back(0, diary)
      } else {
        shelf.take_off(0, :collected, diary.today)
      }
    }

    if doings.finishes is some(i) {
      take_step(edit shelf, edit diary, :finish(i, false))
      if shelf.pieces.any(piece => piece.awaited() is none) {
        expect days_on_shelf.has(diary.firings[i].day)
        return
      }
    }

    if doings.cancels is some(i) { take_step(edit shelf, edit diary, :cancel(i)) }
    diary.today += 1
  }
}
