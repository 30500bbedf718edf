// The leader's forms for adding a street change and for correcting one.
import editing { Draft }
import time { Date }
import ../../src/litter { ComparedChange }
import ../../src/street_changes { ChangeDetails }
import ./add_button { AddButton }
import ./layout { Field, FormButtons, FormDialog }

pub view AddChangeButton(id: Text, block_id: Text) {
  var today: Date? = none

  <AddButton id={id} label="Add a street change" today={edit @today}/>
  if @today is some(today) {
    <NewChange id={id} block_id={block_id} today={today} on.close={@today = none}/>
  }
}

view NewChange(id: Text, block_id: Text, today: Date, on.close) {
  var draft =
    Draft<ChangeDetails>.blank().preset((edit new) => editing.enter(edit new.date, "{today}"))

  <FormDialog title="New street change" on.close={on.close()}>
    <form
      edits={edit @draft}
      key={block_id}
      on.submit={
        _ = await Server.street_changes.add(id, block_id, form)
        on.close()
      }
    >
      <ChangeFields details={edit @draft}/>
      <FormButtons submit="Save" on.cancel={on.close()}/>
    </form>
  </FormDialog>
}

pub view ChangeEditor(id: Text, block_id: Text, change: ComparedChange, on.close) {
  var draft = Draft.of(change.details)

  <FormDialog title="Correct a street change" on.close={on.close()}>
    <form
      edits={edit @draft}
      key={change.id}
      on.submit={
        await Server.street_changes.update(id, block_id, change.id, form)
        on.close()
      }
    >
      <ChangeFields details={edit @draft}/>
      <FormButtons submit="Save" on.cancel={on.close()}/>
    </form>
  </FormDialog>
}

view ChangeFields(edit details: Draft<ChangeDetails>) {
  <Field
    label="What changed?"
    value={edit @details.label}
    placeholder="New bin"
    required
    autofocus
  />
  <Field label="Day of the change" type="date" value={edit @details.date} required/>
  <small class="muted">
    "A full cleaning on the day of the change wastes no stretch. Otherwise, the stretch between the full cleanings on either side of it counts as neither before nor after."
  </small>
}
