import test_tabs { css, open_tab }
import server/scenarios { TestClient }
import ./account { join_by_form, joined }
import ./main { play }

// Starts the neighborhood Elmwood, and returns its id.
pub fn start_elmwood(leader: TestClient, zone: Str = "UTC") -> Text {
  leader.send(Server.neighborhoods.start(Settings { name: "Elmwood", zone }))
}

test "a newcomer starts a neighborhood, and leads it" with scenarios, test_tabs {
  play(() => {
    tab = open_tab("/")
    join_by_form(tab, "lea")
    tab.click("Start a neighborhood")
    tab.type("Neighborhood name", "Elmwood")
    tab.click("Start")
    tab.visit("/")
    expect tab.texts(css(".neighborhood h2")) == ["Elmwood"]
    expect tab.texts(css(".neighborhood p")) == ["Led by you · 1 person"]
    expect joined("bo").send(Server.neighborhoods.mine()).is_empty()
  })
}

test "a time zone has to be a real one" with scenarios {
  play(() => {
    expect start_elmwood(joined("lea"), zone: "Mars/Olympus") fails e
      and e.message.starts_with("Choose a time zone")
  })
}
