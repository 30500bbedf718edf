// Whether the screens and forms fit the window, in Chromium.
import calls { Edit }
import test_tabs { BrowserTab, css }
import server/scenarios { TestClient, anonymous, checkpoint }
import ./account { mailed_code, signed_in }
import ./blocks { Details }
import ./crew { code_of }
import ./main { play }
import ./neighborhoods { Settings }
import ./people
import ./reports { Pickup }
import ./reset
import ./street_changes { ChangeDetails, ago, haul, new_block }

with scenarios, test_tabs

// Each kind of text that people write and a screen shows.
data Words {
  place: Text = "Elmwood",
  block: Text = "Oak St",
  retired: Text = "Old St",
  label: Text = "New bin",
  note: Text = "",
  person: Text = "Ann",
}

data Shown { id: Text, block: Text, retired: Text, lea: TestClient, ann: TestClient }

fn account_named(name: Str, login: Str) -> TestClient {
  (admin, since) = (signed_in("admin"), checkpoint())
  admin.send(Server.people.invite(name, "{login}@example.com", :member))
  anonymous().send(Server.reset.set_password(mailed_code(login, since), "a-password"))
  signed_in(login)
}

// Lea leads and Ann volunteers. Both blocks have a rate, a street change and a corrected report.
fn showing(words: Words) -> Shown {
  (lea, ann) = (account_named(words.person, "lea"), account_named(words.person, "ann"))
  id = lea.send(Server.neighborhoods.start(Settings { name: words.place, zone: "UTC" }))
  ann.send(Server.crew.join(id, code_of(lea, id)))
  ids = [words.block, words.retired].map(name => new_block(lea, id, name, [(40, 100), (20, 60)]))
  for (block_id, name) in [(ids[0], words.block), (ids[1], words.retired)] {
    plain = Details { name, note: "" }
    noted = Edit.of(plain, Details { name, note: words.note })
    _ = lea.send(Server.blocks.update(id, block_id, noted))
    change = ChangeDetails { label: words.label, date: ago(20) }
    _ = lea.send(Server.street_changes.add(id, block_id, change))
    made = haul(block_id, 2, 10)
    report_id = ann.send(Server.reports.add(id, made))
    corrected = Edit.of(made, Pickup { ..made, note: words.note })
    _ = lea.send(Server.reports.update(id, report_id, corrected))
  }

  lea.send(Server.blocks.set_retired(id, ids[1], true))
  Shown { id, block: ids[0], retired: ids[1], lea, ann }
}

fn Shown.screens(self) -> List<Text> {
  sections = [
    "",
    "/blocks/{@block}",
    "/blocks/{@retired}",
    "/reports",
    "/changes",
    "/crew",
    "/manage",
  ]
  sections.map(it => "/n/{@id}{it}") + ["/", "/join/{@id}/{code_of(@lea, @id)}"]
}

// A phone's layout ends at 640.
const widths = [320, 390, 639, 640, 800, 1280]
const height = 800

fn is_in_sight(tab: BrowserTab, target: Str, width: Int) -> Bool {
  tab.bounding_boxes(target).all(box => {
    0.0 <= box.x
      and box.x + box.width <= F64(width)
      and 0.0 <= box.y
      and box.y + box.height <= F64(height)
  })
}

// What doesn't fit on the tab's screen, at each width.
fn misfits(tab: BrowserTab) -> List<Text> {
  var found = List<Text>()
  for width in widths {
    tab.resize(width, height)
    for whole in ["html", ".shell > header", ".shell > header nav", "main", "hgroup p"] {
      if tab.is_visible(css(whole)) and tab.overflows_horizontally(css(whole)) {
        found.push("{whole} overflows at {width}")
      }
    }

    for controls in [".shell > header nav a", "[aria-label='Your account menu']"] {
      if tab.is_visible(css(controls)) and not is_in_sight(tab, css(controls), width) {
        found.push("{controls} is out of sight at {width}")
      }
    }
  }

  found
}

fn expect_screens_to_fit(shown: Shown, person: TestClient) {
  tab = person.open_tab("/")
  for address in shown.screens() {
    tab.visit(address)
    expect tab.is_visible("Your account menu")
    expect tab.is_visible("Reports") == address.starts_with("/n/")
    expect misfits(tab).is_empty()
  }
}

test "the screens fit with a short name, a long one, or a block whose name is one long word" {
  play(() => {
    shown = showing(
      each(
        Words {},
        Words { place: "Prospect Lefferts Gardens Neighborhood Association" },
        Words { block: "Washington/Jefferson/Madison/Monroe" },
      )
    )
    expect_screens_to_fit(shown, shown.lea)
  })
}

const map_link =
  "Map: https://www.google.com/maps/place/Oak+St,+Chicago,+IL/@41.9007324,-87.6324511,17z"

test "all of a block's note can be read, and the report form fits over it and saves" {
  play(() => {
    note = each(Text(map_link), "m".repeat(300))
    Shown { id, block, ann, .. } = showing(Words { note })
    tab = ann.open_tab("/n/{id}/blocks/{block}")
    expect tab.texts(css("hgroup p")) == [note] and misfits(tab).is_empty()
    for width in [320, 390, 800] {
      tab.resize(width, height)
      tab.click("Report a pickup")
      expect is_in_sight(tab, css("dialog, dialog button"), width)
      tab.type("Pieces collected", "{width}")
      for step in ["Yes, fully clean", "Save report"] { tab.click(step) }
      expect tab.is_visible(css("td", text: "{width}"))
    }
  })
}
