// One firing, for staff: the list to load the kiln from, and the buttons that settle it.
import calls
import icons { Icon }
import json { Json }
import router
import storage
import widgets/dialog
import widgets/toasts
import ../../share/days { Day, date_text, day_text, distance_text }
import ../../src/firings { Load, ShelfLoad }
import ./cancel_firing { CancelFiringDialog }
import ./layout { Shell }
import ./pot { Pot }

view FiringScreen(id: Text) at "/kiln/{id}" in Shell {
  live load = await Server.firings.load(id)
  live firing = @load.firing
  var is_canceling = false

  <title>{@firing.kind.title}</title>
  <header>
    <hgroup>
      <h1>"{@firing.kind.title}, {day_text(@firing.day, @load.today)}"</h1>
      <p>
        {distance_text(@firing.day, @load.today)}
        if not @firing.note.is_blank() { " · {@firing.note}" }
      </p>
    </hgroup>
    if @firing.status is :planned {
      <button on.click={@is_canceling = true}>
        <Icon name={icons.calendar_x}/>"Cancel this firing"
      </button>
    }
  </header>
  if @firing.status is :planned {
    <LoadList load={@load}/>
  } else {
    <p class="empty">"This firing is {@firing.status.name}."</p>
  }
  if @is_canceling {
    <CancelFiringDialog firing={@firing} today={@load.today} on.close={@is_canceling = false}/>
  }
}

data Unticked { ids: List<Text> = [] }
Unticked is Json

view LoadList(load: Load) {
  // These are kept on the device, since days can pass between loading the kiln and unloading it.
  live unticked = storage.slot("left out of {load.firing.id}", Unticked {})
  live left_out = @unticked.value.ids
  live ids = load.shelves.flat_map(shelf => shelf.pieces.map(piece => piece.id))
  live decision = calls.deciding_on(@ids)
  live loaded = @ids.count(id => not @left_out.has(id)).with_noun("piece", "pieces")
  live is_due = load.firing.day <= load.today

  fn toggle(piece_id: Text) {
    is_ticked = not @left_out.has(piece_id)
    @unticked.change(it => {
      it.ids.retain(id => id != piece_id)
      if is_ticked { it.ids.push(copy piece_id) }
    })
  }

  fn mark_done() {
    detail = "{@loaded} will move on to the next step. This can't be undone."
    if await dialog.confirm("Is the kiln unloaded?", detail: detail, accept: "Yes, it's done") {
      await Server.firings.mark_done(load.firing.id, @decision.seen, @left_out)
      toasts.show("The firing is done.", kind: :success)
      router.push("/kiln")
    }
  }

  if load.shelves.is_empty() {
    <p class="empty">"No pieces are waiting for this firing."</p>
  }
  <div class="load">
    for shelf in load.shelves {
      <ShelfGroup
        shelf={shelf}
        today={load.today}
        can_tick={@is_due}
        left_out={@left_out}
        on.toggle={toggle(value)}
      />
    }
  </div>
  <div class="row">
    if @is_due {
      <button class="primary" on.click={await mark_done()}>"Mark done with {@loaded}"</button>
      <p class="muted">
        "Untick any that didn't go in. They wait for the next firing, and lose no days."
      </p>
    } else {
      <p class="muted">
        "{@loaded} so far. It can be marked done from {day_text(load.firing.day, load.today)}."
      </p>
    }
  </div>
}

view ShelfGroup(
  shelf: ShelfLoad,
  today: Day,
  can_tick: Bool,
  left_out: List<Text>,
  on.toggle: Text,
) {
  <div class="card small-pots">
    <div class="row">
      <h3><a href="/shelves/{shelf.owner_id}">{shelf.owner_name}</a></h3>
      if shelf.last_day is some(day) {
        <span class="badge warning end">"Last day {date_text(day, today)}"</span>
      }
    </div>
    for piece in shelf.pieces key piece.id {
      <label class="load-piece">
        if can_tick {
          <input
            type="checkbox"
            aria-label="{shelf.owner_name}'s {piece.description.name}"
            checked={not left_out.has(piece.id)}
            on.change={on.toggle(piece.id)}
          />
        }
        <Pot shape={piece.description.shape} stage={piece.stage}/>
        <span>{piece.description.name} <small>{piece.description.note}</small></span>
      </label>
    }
  </div>
}
