// Filling in the forms from a phone, in Chromium.
import test_tabs { BrowserTab, css }
import server/scenarios { TestClient, wait }
import ./account { joined }
import ./crew { volunteer }
import ./main { play }
import ./neighborhoods { start_elmwood }
import ./street_changes { haul, new_block }
import ./reports

with scenarios, test_tabs

data Street { id: Text, oak: Text, lea: TestClient, ann: TestClient }

// Lea leads, Ann volunteers, and Oak St was first fully cleaned 10 days ago.
fn street() -> Street {
  lea = joined("lea")
  id = start_elmwood(lea)
  oak = new_block(lea, id, "Oak St", [(10, 100)])
  Street { id, oak, ann: volunteer(lea, id, "ann"), lea }
}

// Lea has also reported a full cleaning of 40 today, so Oak St gets 4 a day.
fn cleaned_today() -> Street {
  place = street()
  _ = place.lea.send(Server.reports.add(place.id, haul(place.oak, 0, 40)))
  place
}

fn phone(person: TestClient, address: Str) -> BrowserTab {
  tab = person.open_tab(address)
  tab.resize(390, 800)

  // Asking about the layout is also what moves a test to Chromium.
  expect not tab.overflows_horizontally(css("html"))
  tab
}

fn enter_report(tab: BrowserTab, pieces: Str, note: Str = "") {
  tab.click("Report a pickup")
  tab.type("Which block?", "Oak St")
  tab.type("Pieces collected", pieces)
  tab.click("Yes, fully clean")
  if note != "" { tab.type("Note (optional)", note) }
}

fn rate_shown(tab: BrowserTab) -> Text { tab.texts(css(".figures dd"))[1] }

// The lines that a tab shows, and that the same screen doesn't on a device that has just opened it.
fn notices(tab: BrowserTab, person: TestClient) -> List<Text> {
  shown = tab.screen()
  fresh = person.open_tab(tab.address(), browser: "another phone")
  fresh.resize(390, 800)
  plain = fresh.screen()
  fresh.close()
  shown.lines().filter(line => not plain.lines().has(line)).map(line => Text(line))
}

const thanks = "Thank you! Your pickup is saved. [Dismiss: ×]"

// ## A report that has been saved

test "after Count both, the thanks is the only notice, and the next form is blank" {
  play(() => {
    Street { id, oak, ann, .. } = cleaned_today()
    tab = phone(ann, each("/n/{id}", "/n/{id}/blocks/{oak}"))
    expect rate_shown(tab) == "4"
    enter_report(tab, "40", each("", "Cups"))
    for step in ["Save report", "Count both"] { tab.click(step) }
    expect notices(tab, ann) == [thanks]
    wait(1m)
    expect notices(tab, ann).is_empty() and rate_shown(tab) == "8"
    tab.click("Report a pickup")
    expect tab.value("Pieces collected") == "" and tab.value("Note (optional)") == ""
  })
}

test "after Go back, another count is saved with no question and no warning" {
  play(() => {
    Street { id, ann, .. } = cleaned_today()
    tab = phone(ann, "/n/{id}")
    enter_report(tab, "40")
    for step in ["Save report", "Go back"] { tab.click(step) }
    expect tab.value("Pieces collected") == "40"
    tab.type("Pieces collected", "30")
    tab.click("Save report")
    expect notices(tab, ann) == [thanks] and rate_shown(tab) == "7"
  })
}
