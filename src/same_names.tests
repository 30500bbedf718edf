// Data that was saved before names were compared as they are now.
//
// test/same_names/ is the data folder of a server that was built at b3f24c3. Lea leads Elmwood,
// whose blocks are "Işık Sokak" and "IŞIK SOKAK", with full cleanings on December 1 and 11, and one
// that's named U+200E alone.
import test_tabs { css }
import server/scenarios { TestClient, anonymous, checkpoint, kill, start }
import ./account { mailed_code, signed_in }
import ./blocks
import ./fixtures { ago, pickup }
import ./main { play }
import ./neighborhoods
import ./reports
import ./reset

with scenarios, test_tabs

const state_0: [u8] = embed "../test/same_names/state.0"
const state_1: [u8] = embed "../test/same_names/state.1"
const state_end: [u8] = embed "../test/same_names/state.end"

// The scene is given Lea, and Elmwood's id.
fn play_on_old_data(scene: fn(TestClient, Text)) {
  files: [(Str, [u8])] = [
    ("data/state.0", state_0),
    ("data/state.1", state_1),
    ("data/state.end", state_end),
  ]
  play(files: files, () => {
    // No password that was saved outside a test works in one.
    since = checkpoint()
    anonymous().send(Server.reset.send_link("lea@example.com"))
    anonymous().send(Server.reset.set_password(mailed_code("lea", since), "a-password"))
    lea = signed_in("lea")
    scene(lea, lea.send(Server.neighborhoods.mine())[0].id)
  })
}

test "blocks with the same name or a blank one take reports, and can be renamed and merged" {
  play_on_old_data((lea, id) => {
    listed = lea.send(Server.blocks.list(id))
    expect listed.map(it => Text(it.details.name)) == ["Işık Sokak", "IŞIK SOKAK", "\u{200e}"]
    for n, block in listed {
      _ = lea.send(Server.reports.add(id, pickup(block.id, ago(n), 5)))
    }

    tab = lea.open_tab("/n/{id}/manage")
    for step in [css("li:last-child > .ghost"), "Edit"] { tab.click(step) }
    tab.type("Block name", "Ash St")
    for step in ["Save", "Options for IŞIK SOKAK", "Merge into…"] { tab.click(step) }
    tab.type("Block to keep", "Sokak")
    for step in [css("[role=option]"), "Continue", "Merge"] { tab.click(step) }

    kill()
    start([])
    tab.visit("/n/{id}/manage")
    expect tab.texts(css("main li > div")) == ["Işık Sokak", "Ash St"]
    tab.visit("/n/{id}/blocks/{listed[0].id}")
    expect tab.texts(css(".reports td:nth-child(2)")) == ["5", "5", "40", "100"]
  })
}

test "they can be given a note, retired and brought back, but not renamed to such a name" {
  play_on_old_data((lea, id) => {
    tab = lea.open_tab("/n/{id}/manage")
    for row in 1..=3 {
      menu = css("li:nth-child({row}) > .ghost")
      for step in [menu, "Retire", menu, "Bring back", menu, "Edit"] { tab.click(step) }
      tab.type("Note for volunteers", "North side")
      tab.click("Save")
    }

    expect lea.send(Server.blocks.list(id)).map(it => Text(it.details.note))
      == List.filled(3, "North side")

    for step in ["Options for IŞIK SOKAK", "Edit"] { tab.click(step) }
    tab.type("Block name", "Işık sokak")
    tab.click("Save")
    expect tab.is_visible("“Işık sokak” would be in the list twice.")

    // Its twin has the name, so even a space after its own is refused.
    tab.type("Block name", "IŞIK SOKAK ")
    tab.click("Save")
    expect tab.is_visible("“IŞIK SOKAK” would be in the list twice.")
    expect lea.send(Server.blocks.add(id, "işik sokak")) fails e and e.message.contains("twice")
    lea.send(Server.blocks.add(id, "Oak St"))
  })
}
