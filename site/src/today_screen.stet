// The first screen for staff.
import avatar { Avatar }
import locale
import ../../share/days { Day, date_of, date_text, day_text }
import ../../src/desk { Gap, Releasable, Visitor }
import ../../src/kiln
import ./closed_notice { ClosedNotice }
import ./firing_row { FiringRow }
import ./layout { Shell }
import ./post_firing { PostFiringDialog }
import ./staff_tools { ReleaseButton }

view TodayScreen() at "/today" in Shell {
  live desk = await Server.desk.overview()
  live schedule = await Server.kiln.schedule()
  live today = @schedule.today
  live this_week = @schedule.planned.filter(it => it.firing.day < @today + 7)

  <title>"Today"</title>
  <header>
    <hgroup><h1>"Today"</h1><p>{locale.date(date_of(@today), :full)}</p></hgroup>
  </header>
  <ClosedNotice reopens_on={@desk.reopens_on} today={@today}/>
  for gap in @desk.gaps { <GapAlert gap={gap} today={@today}/> }
  <div class="columns">
    <section>
      <h2>"Former members who may come in"</h2>
      if @desk.reopens_on is not none {
        <p class="empty">"Nobody is expected while the studio is closed."</p>
      } else if @desk.visitors.is_empty() {
        <p class="empty">"Nobody has an extra day today."</p>
      }
      <ul class="list visitors">
        for visitor in @desk.visitors { <VisitorRow visitor={visitor} today={@today}/> }
      </ul>
    </section>
    <section>
      <h2>"Shelves to clear"</h2>
      if @desk.to_release.is_empty() { <p class="empty">"No shelf is ready to release."</p> }
      <ul class="list releasable">
        for ready in @desk.to_release key ready.shelf.owner_id { <ReleasableRow ready={ready}/> }
      </ul>
    </section>
  </div>
  <section>
    <h2>"The kiln, in the next seven days"</h2>
    if @this_week.is_empty() { <p class="empty">"No firings are posted for these days."</p> }
    <ul class="list">
      for planned in @this_week key planned.firing.id {
        <FiringRow planned={planned} today={@today}/>
      }
    </ul>
  </section>
}

view GapAlert(gap: Gap, today: Day) {
  var is_posting = false

  <div class="alert warning row">
    <p>
      <b>"{gap.pieces.with_noun("piece has", "pieces have")} no {gap.kind.noun} to go into."</b>
      if gap.from > today { " Post one for {day_text(gap.from, today)} or later." }
    </p>
    <button class="small end" on.click={@is_posting = true}>"Post a {gap.kind.noun}"</button>
  </div>
  if @is_posting {
    <PostFiringDialog today={today} kind={gap.kind} on.close={@is_posting = false}/>
  }
}

view VisitorRow(visitor: Visitor, today: Day) {
  <li>
    <Avatar name={visitor.name}/>
    <div>
      <a href="/shelves/{visitor.owner_id}">{visitor.name}</a>
      <p class="badges">
        for run in visitor.runs key run.purpose {
          <span class="badge for-{run.purpose.name}">
            "{run.purpose.title} until {date_text(run.last, today)}"
          </span>
        }
      </p>
    </div>
  </li>
}

view ReleasableRow(ready: Releasable) {
  live left = ready.shelf.pieces.size

  <li>
    <Avatar name={ready.name}/>
    <div>
      <a href="/shelves/{ready.shelf.owner_id}">{ready.name}</a>
      <small>
        if not ready.label.is_blank() { "Shelf {ready.label} · " }
        if @left == 0 { "Empty" } else { "{@left.with_noun("piece", "pieces")} left" }
      </small>
    </div>
    <ReleaseButton shelf={ready.shelf} owner_name={ready.name}/>
  </li>
}
