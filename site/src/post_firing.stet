// The form with which staff post kiln dates.
import ../../share/days { Day, date_of }
import ../../share/pottery { FiringKind }
import ../../src/kiln
import ./layout { Field, FormButtons, FormDialog }

pub view PostFiringDialog(today: Day, kind: FiringKind = :bisque, on.close) {
  <FormDialog title="Post a firing" on.close={on.close()}>
    // allow(unchecked-edit): this only adds a firing, and the kind is just a suggestion.
    <form
      on.submit={
        await Server.kiln.post(form)
        on.close()
      }
    >
      <label>
        "Kind"
        <select name="kind" value={kind.name}>
          for choice in FiringKind.all { <option value={choice.name}>{choice.title}</option> }
        </select>
      </label>
      <div class="field-pair">
        <Field label="Date" name="date" type="date" min="{date_of(today)}" required/>
        <label>
          "Repeat"
          <select name="weeks">
            <option value="1">"Just once"</option>
            for weeks in [2, 4, 8, 12] {
              <option value="{weeks}">"Weekly, {weeks} times"</option>
            }
          </select>
        </label>
      </div>
      <Field label="Note" name="note" placeholder="Cone 6, big kiln" autocomplete="off"/>
      <FormButtons accept="Post" on.close={on.close()}/>
    </form>
  </FormDialog>
}
