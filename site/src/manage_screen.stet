// The leader's screen, with the list of blocks and the neighborhood's settings.
import calls
import icons { Icon }
import router
import widgets/dialog
import widgets/menus
import ../../src/blocks { ListedBlock }
import ../../src/neighborhoods
import ./block_forms { AddBlocksForm, BlockEditor }
import ./merge_form { MergeForm }
import ./neighborhood_forms { SettingsForm }
import ./neighborhood_layout { NeighborhoodLayout }

view ManageScreen(id: Text) at "/n/{id}/manage" in NeighborhoodLayout {
  live place = await Server.neighborhoods.one(id)
  live listed = await Server.blocks.list(id)
  var merging: ListedBlock? = none

  <main class="flow narrow">
    if @place.is_leader {
      <hgroup>
        <h1>"Manage blocks"</h1>
        <p>"Rates compare best when blocks are about the same size."</p>
      </hgroup>
      <AddBlocksForm id={id}/>
      <ul class="list">
        for block in @listed {
          <BlockRow id={id} block={block} on.merge={@merging = block}/>
        }
      </ul>
      <section>
        <h2>"Settings"</h2>
        <SettingsForm place={@place}/>
        if @listed.is_empty() and @place.crew_size == 1 {
          <p>
            <button class="link danger" on.click={await delete_neighborhood(id)}>
              "Delete this neighborhood"
            </button>
          </p>
        }
      </section>
    } else {
      <h1>"Only {@place.leader}, the leader, can manage this neighborhood."</h1>
    }
  </main>

  // The form stays open even if its block or the lead has gone, so that it can say why it's
  // refused.
  if @merging is some(double) {
    <MergeForm id={id} double={double} listed={@listed} on.close={@merging = none}/>
  }
}

view BlockRow(id: Text, block: ListedBlock, on.merge) {
  live name = block.details.name
  live decision = calls.deciding_on(block)
  var is_editing = false

  <li tabindex="-1">
    <div>
      {@name}
      <small>{block.details.note}</small>
    </div>
    if block.is_retired { <span class="badge">"Retired"</span> }
    <menus.Menu class="ghost icon" aria-label="Options for {@name}">
      view label() { <Icon name={icons.ellipsis}/> }
      <menus.MenuItem on.click={@is_editing = true}>"Edit"</menus.MenuItem>
      <menus.MenuItem
        on.click={await Server.blocks.set_retired(id, block.id, not block.is_retired)}
      >
        if block.is_retired { "Bring back" } else { "Retire" }
      </menus.MenuItem>
      <menus.MenuItem on.click={on.merge()}>"Merge into…"</menus.MenuItem>
      <menus.MenuItem
        on.click={
          if await dialog.confirm(
            "Delete {@name}?",
            detail: "Any street changes that it has go with it.",
            accept: "Delete",
            is_destructive: true,
          ) {
            await Server.blocks.delete(id, @decision.seen)
          }
        }
      >
        "Delete"
      </menus.MenuItem>
    </menus.Menu>
    if @is_editing {
      <BlockEditor id={id} block={block} on.close={@is_editing = false}/>
    }
  </li>
}

fn delete_neighborhood(id: Text) {
  if await dialog.confirm("Delete this neighborhood?", accept: "Delete", is_destructive: true) {
    await Server.neighborhoods.delete(id)
    router.replace("/")
  }
}
