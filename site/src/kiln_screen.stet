// The kiln's dates.
import icons { Icon }
import ../../share/days { day_text }
import ../../src/account
import ../../src/kiln
import ./firing_row { FiringRow }
import ./layout { Shell }
import ./post_firing { PostFiringDialog }

view KilnScreen() at "/kiln" in Shell {
  live me = await Server.account.me()
  live schedule = await Server.kiln.schedule()
  var is_posting = false

  <title>"Kiln"</title>
  <header>
    <hgroup>
      <h1>"Kiln"</h1>
      <p>"A piece's first firing is a bisque firing, and its second is a glaze firing."</p>
    </hgroup>
    if @me.is_staff {
      <button class="primary" on.click={@is_posting = true}>
        <Icon name={icons.plus}/>
        "Post a firing"
      </button>
    }
  </header>
  if @is_posting {
    <PostFiringDialog today={@schedule.today} on.close={@is_posting = false}/>
  }

  if @schedule.planned.is_empty() { <p class="empty">"No firings are posted yet."</p> }
  <ul class="list">
    for planned in @schedule.planned key planned.firing.id {
      <FiringRow planned={planned} today={@schedule.today}/>
    }
  </ul>

  if not @schedule.settled.is_empty() {
    <section>
      <h2>"Done or canceled"</h2>
      <ul class="list settled">
        for firing in @schedule.settled {
          <li>
            <div>"{firing.kind.title}, {day_text(firing.day, @schedule.today)} "</div>
            if firing.status is :done {
              <span class="badge success">"Done"</span>
            } else {
              <span class="badge">"Canceled"</span>
            }
          </li>
        }
      </ul>
    </section>
  }
}
