import test_tabs { css, open_tab }
import server/scenarios
import ./account { join_by_form, joined }
import ./blocks
import ./crew
import ./fixtures { start_elmwood, volunteer }
import ./main { play }

test "a visitor is shown how a fast block differs from a neglected one" with scenarios, test_tabs {
  play(() => {
    tab = open_tab("/")
    expect tab.texts(css(".block .badge")) == ["Litters fast", "Long neglected"]
    expect tab.texts(css(".block dd")) == ["120", "12", "10", "120", "1.5", "80"]
  })
}

test "a newcomer starts a neighborhood, and leads it" with scenarios, test_tabs {
  play(() => {
    tab = open_tab("/")
    join_by_form(tab, "lea")
    tab.click("Start a neighborhood")
    tab.type("Neighborhood name", "Elmwood")
    tab.click("Start")
    tab.visit("/")
    expect tab.texts(css(".neighborhood h2")) == ["Elmwood"]
    expect tab.texts(css(".neighborhood p")) == ["Led by you · 1 person"]
    expect joined("bo").send(Server.neighborhoods.mine()).is_empty()
  })
}

test "a time zone has to be a real one" with scenarios {
  play(() => {
    lea = joined("lea")
    expect start_elmwood(lea, zone: "Mars/Olympus") fails e
      and e.message.starts_with("Choose a time zone")

    seen = Settings { name: "Elmwood", zone: "UTC" }
    moving = Edit.of(seen, Settings { ..seen, zone: "Mars/Olympus" })
    expect lea.send(Server.neighborhoods.update(start_elmwood(lea), moving)) fails e
      and e.message.starts_with("Choose a time zone")
  })
}

test "the leader changes the settings, and deletes an empty neighborhood"
    with scenarios, test_tabs {
  play(() => {
    lea = joined("lea")
    id = start_elmwood(lea)
    tab = lea.open_tab("/n/{id}/manage")
    tab.type("Neighborhood name", "Oakwood")
    tab.type("Time zone", "new york")
    tab.click("America/New_York")
    tab.click("Save settings")
    expect lea.send(Server.neighborhoods.one(id)).settings
      == Settings { name: "Oakwood", zone: "America/New_York" }

    tab.click("Delete this neighborhood")
    tab.click("Delete")
    expect tab.is_visible("You aren't in a crew yet")
  })
}

test "a volunteer can't change a neighborhood, and one that's in use isn't deleted" with scenarios {
  play(() => {
    lea = joined("lea")
    id = start_elmwood(lea)
    ann = volunteer(lea, id, "ann")
    seen = ann.send(Server.neighborhoods.one(id)).settings
    renaming = Server.neighborhoods.update(id, Edit.of(seen, Settings { ..seen, name: "Mine" }))
    expect ann.send(renaming) fails e and e.kind is :forbidden
    expect ann.send(Server.neighborhoods.delete(id)) fails e and e.kind is :forbidden
    expect lea.send(Server.neighborhoods.delete(id)) fails e and e.kind is :invalid

    ann.send(Server.crew.leave(id))
    lea.send(Server.blocks.add(id, "Oak St"))
    expect lea.send(Server.neighborhoods.delete(id)) fails e and e.kind is :invalid
  })
}
