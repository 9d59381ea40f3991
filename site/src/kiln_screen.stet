// The kiln's dates.
import icons { Icon }
import ../../share/days { Day, distance_text, month_and_day, weekday }
import ../../src/account
import ../../src/kiln { ListedFiring }
import ./layout { Shell }
import ./post_firing { PostFiringDialog }

view KilnScreen() at "/kiln" in Shell {
  live me = await Server.account.me()
  live schedule = await Server.kiln.schedule()
  var is_posting = false

  <title>"Kiln"</title>
  <header>
    <hgroup>
      <h1>"Kiln"</h1>
      <p>"A piece goes into the first firing of its kind after it's ready."</p>
    </hgroup>
    if @me.is_staff {
      <button class="primary" on.click={@is_posting = true}>
        <Icon name={icons.plus}/>
        "Post a firing"
      </button>
    }
  </header>
  if @is_posting {
    <PostFiringDialog today={@schedule.today} on.close={@is_posting = false}/>
  }

  if @schedule.planned.is_empty() { <p class="empty">"No firings are posted yet."</p> }
  <ul class="list planned-firings">
    for firing in @schedule.planned { <FiringRow firing={firing} today={@schedule.today}/> }
  </ul>
}

view FiringRow(firing: ListedFiring, today: Day) {
  <li>
    <p class="date-tile {firing.kind.name}">
      <small>"{weekday(firing.day)} "</small>
      <b>{month_and_day(firing.day)}</b>
    </p>
    <div>
      <h3>{firing.kind.title} <span class="muted">" {distance_text(firing.day, today)}"</span></h3>
      if not firing.note.is_blank() { <small>{firing.note}</small> }
    </div>
  </li>
}
