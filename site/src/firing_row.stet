// A planned firing, as a row of a list.
import icons { Icon }
import ../../share/days { Day, date_text, distance_text, weekday }
import ../../src/kiln { PlannedFiring }

pub view FiringRow(planned: PlannedFiring, today: Day) {
  live firing = planned.firing

  <li>
    <p class="date-tile {@firing.kind.name}">
      <small>"{weekday(@firing.day)} "</small>
      <b>{date_text(@firing.day, today)}</b>
    </p>
    <div>
      <h3>
        {@firing.kind.title} <span class="muted">" {distance_text(@firing.day, today)}"</span>
      </h3>
      if not @firing.note.is_blank() { <small>{@firing.note}</small> }
      if @firing.day < today {
        <p class="badges"><span class="badge warning">"Not marked done yet"</span></p>
      }
      if not planned.own_pieces.is_empty() {
        <p class="own-pieces">"Yours: {planned.own_pieces.join(", ")}"</p>
      }
    </div>
    if planned.piece_count is some(count) {
      <a
        class="button"
        href="/kiln/{@firing.id}"
        aria-label="Open the {@firing.kind.noun} on {date_text(@firing.day, today)}"
      >
        {count.with_noun("piece", "pieces")}
        <Icon name={icons.chevron_right}/>
      </a>
    }
  </li>
}
