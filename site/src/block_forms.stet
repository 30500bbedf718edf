// The leader's forms for adding blocks and editing one.
import editing { Draft }
import ../../src/blocks { ListedBlock }
import ./layout { Field, FormButtons, FormDialog }

pub view AddBlocksForm(id: Text) {
  <form
    class="card"
    on.submit={
      await Server.blocks.add(id, form)
      form.reset()
    }
  >
    <div>
      <label>
        "New blocks, one on each line"
        <textarea
          name="names"
          required
          placeholder="Main St, 100 block\nOak Ave, 3rd to 4th"
        ></textarea>
      </label>
    </div>
    <footer><button class="primary">"Add blocks"</button></footer>
  </form>
}

pub view BlockEditor(id: Text, block: ListedBlock, on.close) {
  var draft = Draft.of(block.details)

  <FormDialog title="Edit a block" on.close={on.close()}>
    <form
      edits={edit @draft}
      key={block.id}
      on.submit={
        await Server.blocks.update(id, block.id, form)
        on.close()
      }
    >
      <Field label="Block name" value={edit @draft.name} required autofocus/>
      <Field
        label="Note for volunteers"
        value={edit @draft.note}
        placeholder="Both sidewalks, and the bus stop"
      />
      <FormButtons submit="Save" on.cancel={on.close()}/>
    </form>
  </FormDialog>
}
