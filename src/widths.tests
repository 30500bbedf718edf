// Whether the screens and forms fit the window, in Chromium.
import calls { Edit }
import test_tabs { BrowserTab, css }
import server/scenarios { TestClient, anonymous, checkpoint }
import ./account { mailed_code, signed_in }
import ./blocks { Details }
import ./browsing { Form, open_form }
import ./crew
import ./fixtures { ago, code_of, new_block, pickup }
import ./main { play }
import ./neighborhoods { Settings }
import ./people
import ./reports { Pickup }
import ./reset
import ./street_changes { ChangeDetails }

with scenarios, test_tabs

// Each kind of text that people write and a screen shows.
data Words {
  place: Text = "Elmwood",
  block: Text = "Oak St",
  retired: Text = "Old St",
  label: Text = "New bin",
  note: Text = "",
  person: Text = "Ann",
}

data Shown { id: Text, block: Text, retired: Text, lea: TestClient, ann: TestClient }

fn account_named(name: Str, login: Str) -> TestClient {
  (admin, since) = (signed_in("admin"), checkpoint())
  admin.send(Server.people.invite(name, "{login}@example.com", :member))
  anonymous().send(Server.reset.set_password(mailed_code(login, since), "a-password"))
  signed_in(login)
}

// Lea leads and Ann volunteers. Both blocks have a rate, a street change and a corrected report.
fn showing(words: Words) -> Shown {
  (lea, ann) = (account_named(words.person, "lea"), account_named(words.person, "ann"))
  id = lea.send(Server.neighborhoods.start(Settings { name: words.place, zone: "UTC" }))
  ann.send(Server.crew.join(id, code_of(lea, id)))
  ids = [words.block, words.retired].map(name => new_block(lea, id, name, [(40, 100), (20, 60)]))
  for (block_id, name) in [(ids[0], words.block), (ids[1], words.retired)] {
    plain = Details { name, note: "" }
    noted = Edit.of(plain, Details { name, note: words.note })
    _ = lea.send(Server.blocks.update(id, block_id, noted))
    change = ChangeDetails { label: words.label, date: ago(20) }
    _ = lea.send(Server.street_changes.add(id, block_id, change))
    made = pickup(block_id, ago(2), 10)
    report_id = ann.send(Server.reports.add(id, made))
    corrected = Edit.of(made, Pickup { ..made, note: words.note })
    _ = lea.send(Server.reports.update(id, report_id, corrected))
  }

  lea.send(Server.blocks.set_retired(id, ids[1], true))
  Shown { id, block: ids[0], retired: ids[1], lea, ann }
}

fn Shown.screens(self) -> List<Text> {
  sections = [
    "",
    "/blocks/{@block}",
    "/blocks/{@retired}",
    "/reports",
    "/changes",
    "/crew",
    "/manage",
  ]
  sections.map(it => "/n/{@id}{it}") + ["/", "/join/{@id}/{code_of(@lea, @id)}"]
}

// The top bar is tightest where it first has the tabs, at 769, and the person's name, at 960.
const widths = [320, 390, 769, 800, 960, 1280]
const height = 800

fn is_in_sight(tab: BrowserTab, target: Str, width: Int) -> Bool {
  tab.bounding_boxes(target).all(box => {
    0.0 <= box.x
      and box.x + box.width <= F64(width)
      and 0.0 <= box.y
      and box.y + box.height <= F64(height)
  })
}

// What doesn't fit on the tab's screen, at each width.
fn misfits(tab: BrowserTab) -> List<Text> {
  var found = List<Text>()
  for width in widths {
    tab.resize(width, height)
    for whole in ["html", ".shell > header", ".shell > header nav", "main", "hgroup p"] {
      if tab.is_visible(css(whole)) and tab.overflows_horizontally(css(whole)) {
        found.push("{whole} overflows at {width}")
      }
    }

    for controls in [".shell > header nav a", "[aria-label='Your account menu']"] {
      if tab.is_visible(css(controls)) and not is_in_sight(tab, css(controls), width) {
        found.push("{controls} is out of sight at {width}")
      }
    }
  }

  found
}

fn expect_screens_to_fit(shown: Shown, person: TestClient) {
  tab = person.open_tab("/")
  for address in shown.screens() {
    tab.visit(address)
    expect tab.is_visible("Your account menu")
    expect tab.is_visible("Reports") == address.starts_with("/n/")
    expect misfits(tab).is_empty()
  }
}

test "the screens fit with a short name, a long one, or a block whose name is one long word" {
  set_time_limit(120s)
  play(() => {
    shown = showing(
      each(
        Words {},
        Words { place: "Prospect Lefferts Gardens Neighborhood Association" },
        Words { block: "Washington/Jefferson/Madison/Monroe" },
      )
    )
    expect_screens_to_fit(shown, shown.lea)
  })
}

const map_link =
  "Map: https://www.google.com/maps/place/Oak+St,+Chicago,+IL/@41.9007324,-87.6324511,17z"

test "all of a block's note can be read, and the report form fits over it and saves" {
  set_time_limit(120s)
  play(() => {
    note = each(Text(map_link), "m".repeat(300))
    Shown { id, block, ann, .. } = showing(Words { note })
    tab = ann.open_tab("/n/{id}/blocks/{block}")
    expect tab.texts(css("hgroup p")) == [note] and misfits(tab).is_empty()
    for width in [320, 390, 800] {
      tab.resize(width, height)
      tab.click("Report a pickup")
      expect is_in_sight(tab, css("dialog, dialog button"), width)
      tab.type("Pieces collected", "{width}")
      for step in ["Yes, fully clean", "Save report"] { tab.click(step) }
      expect tab.is_visible(css("td", text: "{width}"))
    }
  })
}

// ## The longest texts that are allowed

// Each is repeated up to a text's limit: a wide letter with nowhere to break, and words that wrap.
const fillers: List<Text> = ["W", "Wm "]

fn longest(filler: Str) -> Words {
  Words {
    place: filled("P", filler, 80),
    block: filled("B", filler, 80),
    retired: filled("R", filler, 80),
    label: filled("L", filler, 80),
    note: filled("N", filler, 300),
    person: filled("A", filler, 100),
  }
}

fn filled(initial: Str, filler: Str, length: Int) -> Text {
  "{initial}{filler.repeat(length)[..length - 2]}x"
}

test "every screen fits, for the leader and for a volunteer" {
  set_time_limit(120s)
  play(() => {
    shown = showing(longest(each(fillers)))
    expect_screens_to_fit(shown, each(shown.lea, shown.ann))
  })
}

test "so do a newcomer's invitation, an account's screens, and a neighborhood with no blocks" {
  set_time_limit(120s)
  play(() => {
    words = longest(each(fillers))
    (Shown { id, lea, ann, .. }, admin) = (showing(words), signed_in("admin"))
    bare = lea.send(Server.neighborhoods.start(Settings { name: words.place, zone: "UTC" }))
    ann.send(Server.crew.join(bare, code_of(lea, bare)))
    for (person, address) in [
      (admin, "/join/{id}/{code_of(lea, id)}"),
      (admin, "/people"),
      (ann, "/account"),
      (ann, "/n/{bare}"),
    ] {
      expect misfits(person.open_tab(address)).is_empty()
    }
  })
}

// What doesn't fit of the dialogs and toasts that are open. A tall one scrolls down to its buttons.
fn overlay_misfits(tab: BrowserTab) -> List<Text> {
  var found = List<Text>()
  for width in widths {
    tab.resize(width, height)
    for part in [
      "dialog",
      "dialog :is(form, button, input, select)",
      "[role=listbox]",
      "[data-kind]",
    ] {
      if not tab.is_visible(css(part)) { continue }
      if tab.bounding_boxes(css(part)).any(box => box.x < 0.0 or box.x + box.width > F64(width)) {
        found.push("{part} is cut off at {width}")
      }
    }

    for whole in ["dialog", "[role=listbox]", "[data-kind]"] {
      if tab.is_visible(css(whole)) and tab.overflows_horizontally(css(whole)) {
        found.push("{whole} overflows at {width}")
      }
    }
  }

  tab.resize(320, height)
  found
}

test "every form fits" {
  set_time_limit(120s)
  play(() => {
    Shown { id, block, lea, .. } = showing(longest(each(fillers)))
    tab = lea.open_tab("/")
    for form in Form.all {
      open_form(tab, id, block, form)
      expect tab.is_visible(css("dialog")) and overlay_misfits(tab).is_empty()
      tab.click("Cancel")
    }
  })
}

test "so does every question, refusal and notice that quotes a name" {
  set_time_limit(120s)
  play(() => {
    words = longest(each(fillers))
    Shown { id, block, lea, .. } = showing(words)
    tab = lea.open_tab("/")
    for (screen, menu, item) in [
      ("manage", "li:first-child", "Delete"),
      ("blocks/{block}", ".reports tr:first-child", "Delete"),
      ("blocks/{block}", ".changes tr:first-child", "Delete"),
      ("crew", "li:not(:has(.badge))", "Hand over the lead"),
      ("crew", "li:not(:has(.badge))", "Remove from the crew"),
      ("crew", "li:not(:has(.badge))", "Delete all their reports"),
    ] {
      tab.visit("/n/{id}/{screen}")
      for step in [css("{menu} .ghost"), item] { tab.click(step) }
      expect tab.is_visible(css("dialog")) and overlay_misfits(tab).is_empty()
      tab.click("Cancel")
    }

    open_form(tab, id, block, :new_report)
    tab.type("Day", "{ago(2)}")
    tab.type("Pieces collected", "10")
    for step in ["Yes, fully clean", "Save report"] { tab.click(step) }
    expect tab.is_visible("Count both") and overlay_misfits(tab).is_empty()
    for step in ["Go back", "Cancel"] { tab.click(step) }

    open_form(tab, id, block, :edit_block)
    tab.type("Block name", words.retired)
    tab.click("Save")
    expect tab.has_text(css("dialog"), "twice") and overlay_misfits(tab).is_empty()
    tab.click("Cancel")

    kept = filled("K", "W", 80)
    _ = new_block(lea, id, kept)
    open_form(tab, id, block, :merge_blocks)
    tab.type("Block to keep", "KW")
    expect tab.is_visible(css("[role=listbox]")) and overlay_misfits(tab).is_empty()
    for step in [css("[role=option]", text: kept), "Continue", "Merge"] {
      tab.click(step)
      expect overlay_misfits(tab).is_empty()
    }

    expect tab.has_text(css("[data-kind]"), "Merged")

    tab.type("New blocks, one on each line", words.retired)
    tab.click("Add blocks")
    expect tab.has_text(css("main"), "twice") and misfits(tab).is_empty()
  })
}
