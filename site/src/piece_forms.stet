// The forms for recording a piece, for adding more like it and for editing it.
import editing { Draft }
import widgets/toasts
import ../../share/days { Day, date_of, day_text }
import ../../share/pottery { Description, Shape, Stage }
import ../../src/pieces { HowMany, ShownPiece }
import ./layout { Field, FormButtons, FormDialog }

pub view RecordPieceDialog(owner_id: Text, today: Day, last_day: Day?, on.close) {
  var draft = Draft<Description>.blank()

  <FormDialog title="Record a piece" on.close={on.close()}>
    <form
      edits={edit @draft}
      key={owner_id}
      on.submit={
        _ = await Server.pieces.record(owner_id, form)
        on.close()
      }
    >
      <DescriptionFields description={edit @draft}/>
      <div class="field-pair">
        <label>
          "Stage"
          <select name="stage">
            for stage in Stage.all { <option value={stage.name}>{stage.title}</option> }
          </select>
        </label>
        <Field
          label="Begun on"
          name="begun"
          type="date"
          value="{date_of(today)}"
          max="{date_of(today)}"
          required
        />
      </div>
      if last_day is some(day) and day < today {
        <p class="alert warning">
          "A piece that's begun after {day_text(day, today)} earns no extra days. Only staff can record an earlier one now."
        </p>
      }
      <FormButtons accept="Put it on the shelf" on.close={on.close()}/>
    </form>
  </FormDialog>
}

pub view AddMoreDialog(owner_id: Text, original: ShownPiece, on.close) {
  fn add(count: HowMany) {
    await Server.pieces.add_like(owner_id, original.id, count)
    added = count.with_noun("piece", "pieces")
    toasts.show("Added {added} at the end of the shelf.", kind: :success)
    await on.close()
  }

  <FormDialog title="Add more like {original.description.name}" on.close={on.close()}>
    <form key={original.id} on.submit={await add(form)}>
      <p class="muted">
        "Each gets this piece's shape, note, start date and stage, and a number after its name."
      </p>
      <Field label="How many" name="count" type="number" value="1" min="1" max="20" required/>
      <FormButtons accept="Add" on.close={on.close()}/>
    </form>
  </FormDialog>
}

pub view EditPieceDialog(owner_id: Text, piece: ShownPiece, on.close) {
  var draft = Draft.of(piece.description)

  <FormDialog title="Edit a piece" on.close={on.close()}>
    <form
      edits={edit @draft}
      key={piece.id}
      on.submit={
        await Server.pieces.describe(owner_id, piece.id, form)
        on.close()
      }
    >
      <DescriptionFields description={edit @draft}/>
      <FormButtons accept="Save" on.close={on.close()}/>
    </form>
  </FormDialog>
}

view DescriptionFields(edit description: Draft<Description>) {
  <div class="field-pair">
    <Field
      label="Name"
      value={edit @description.name}
      placeholder="Tall blue mug"
      required
      autocomplete="off"
    />
    <label>
      "Shape"
      <select value={edit @description.shape}>
        for shape in Shape.all { <option value={shape.name}>{shape.title}</option> }
      </select>
    </label>
  </div>
  <Field
    label="Note"
    value={edit @description.note}
    placeholder="Clay, glaze or your mark, to help staff find it"
    autocomplete="off"
  />
}
