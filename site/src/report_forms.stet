// The forms for reporting a pickup and for correcting a report.
import editing { Draft }
import time { Date }
import widgets/dialog
import widgets/toasts
import ../../share/repeats
import ../../src/blocks { ListedBlock }
import ../../src/report_log { Entry }
import ../../src/reports { Pickup }
import ./add_button { AddButton }
import ./layout { Field, FormButtons, FormDialog }

// With a `block_id`, the form starts with that block chosen.
pub view ReportButton(id: Text, listed: List<ListedBlock>, block_id: Text = "") {
  var today: Date? = none

  <AddButton id={id} label="Report a pickup" today={edit @today} class="primary"/>
  if @today is some(today) {
    <NewReport id={id} listed={listed} block_id={block_id} today={today} on.close={@today = none}/>
  }
}

view NewReport(id: Text, listed: List<ListedBlock>, block_id: Text, today: Date, on.close) {
  var draft = Draft<Pickup>.blank().preset((edit new) => {
    new.block_id.set(block_id)
    editing.enter(edit new.date, "{today}")
  })

  // What the server has said of a saved report that's just like this one.
  var repeated: Text? = none

  <FormDialog title="Your pickup" on.close={on.close()}>
    <form
      edits={edit @draft}
      key={block_id}
      on.submit={
        @repeated = none
        _ = await Server.reports.add(id, form) catch refusal {
          if refusal.code != repeats.refusal_code { fail refusal }
          @repeated = refusal.message
          return
        }
        toasts.show("Thank you! Your pickup is saved.", kind: :success)
        on.close()
      }
    >
      <PickupFields pickup={edit @draft} choices={listed.filter(block => not block.is_retired)}/>
      <FormButtons submit="Save report" on.cancel={on.close()}/>
      if @repeated is some(told) {
        <RepeatQuestion told={told} on.close={@repeated = none}/>
      }
    </form>
  </FormDialog>
}

// "Count both" sends the form around it again. That has to be a press of its own, and not an answer
// to `dialog.confirm`: once a press has had a call refused, the page warns that the text may be
// unsaved, even if a later call saves it.
view RepeatQuestion(told: Str, on.close) {
  <dialog.AlertDialog aria-label="Is this a separate haul?" on.close={on.close()}>
    <h2>"Is this a separate haul?"</h2>
    <p>"{told} If it's the same litter, saving it again would count it twice."</p>
    <footer>
      <button type="button" autofocus on.click={on.close()}>"Go back"</button>
      <button class="primary" name="may_repeat" value="true">"Count both"</button>
    </footer>
  </dialog.AlertDialog>
}

pub view ReportEditor(id: Text, listed: List<ListedBlock>, entry: Entry, on.close) {
  // This follows the report itself, since a change to it can take its row out of the table.
  live current = Server.reports.current(id, entry.id)
  live saved = @current else entry.pickup
  var draft = Draft.of(@saved)
  live choices = listed.filter(block => not block.is_retired or block.id == @saved.block_id)

  <FormDialog title="Correct {entry.author}'s report" on.close={on.close()}>
    <form
      edits={edit @draft}
      key={entry.id}
      on.submit={
        await Server.reports.update(id, entry.id, form)
        on.close()
      }
    >
      <PickupFields pickup={edit @draft} choices={@choices}/>
      <FormButtons submit="Save changes" on.cancel={on.close()}/>
    </form>
  </FormDialog>
}

view PickupFields(edit pickup: Draft<Pickup>, choices: List<ListedBlock>) {
  <div>
    <label>
      "Which block?"
      <select value={edit @pickup.block_id} required>
        <option value="">"Choose a block"</option>
        for block in choices { <option value={block.id}>{block.details.name}</option> }
      </select>
    </label>
  </div>
  <div class="pair">
    <Field label="Day" type="date" value={edit @pickup.date} required/>
    <Field label="Pieces collected" inputmode="numeric" value={edit @pickup.pieces} required/>
  </div>

  // Neither answer is chosen at first, since a wrong one would skew the block's rate.
  <fieldset>
    <legend>"Was the block left fully clean?"</legend>
    <div class="pair">
      <label class="choice">
        <input
          type="radio"
          value="full"
          aria-label="Yes, fully clean"
          checked={edit @pickup.outcome}
        />
        <span>"Yes, fully clean" <small>"Nothing was left."</small></span>
      </label>
      <label class="choice">
        <input
          type="radio"
          value="partial"
          aria-label="No, only part"
          checked={edit @pickup.outcome}
        />
        <span>"No, only part" <small>"It still counts."</small></span>
      </label>
    </div>
  </fieldset>
  <Field
    label="Note (optional)"
    value={edit @pickup.note}
    placeholder="Mostly cups by the bus stop"
  />
  <small class="muted">
    "If you went as a group, make sure that each piece is only reported once."
  </small>
}
