// What the scenes do on the page and read back from it, where several features need the same.
import test_server { NetworkMode }
import test_tabs { BrowserTab, css }
import server/scenarios { TestClient }
import ./fixtures { Oak }
import ./reports { Outcome }

// ## Forms

// Opens the report form and fills it in, without saving it. A none leaves its field as it starts.
pub fn fill_in_report(
  tab: BrowserTab,
  block: Str,
  pieces: Str,
  outcome: Outcome? = :full,
  day: Str? = none,
  note: Str? = none,
) {
  tab.click("Report a pickup")
  tab.type("Which block?", block)
  if day is some(typed) { tab.type("Day", typed) }
  tab.type("Pieces collected", pieces)
  if outcome is some(chosen) {
    tab.click(if chosen is :full { "Yes, fully clean" } else { "No, only part" })
  }

  if note is some(typed) { tab.type("Note (optional)", typed) }
}

// Sends the open form with a slip in one field, and then puts that field right.
pub fn refused_with(tab: BrowserTab, field: Str, slip: Str) {
  meant = tab.value(field)
  tab.type(field, slip)
  tab.click(css("form .primary"))
  tab.type(field, meant)
}

// Every form that opens over a screen.
pub type Form =
  | new_report
  | correct_report
  | edit_block
  | merge_blocks
  | new_change
  | correct_change
  | start_neighborhood

// Opens a form for the leader. The block has to be the first, and have a report and a street
// change.
pub fn open_form(tab: BrowserTab, id: Str, block_id: Str, form: Form) {
  (block, manage) = ("/n/{id}/blocks/{block_id}", "/n/{id}/manage")
  first_block = css("li:first-child > .ghost")
  (address, steps): (Text, List<Text>) = match form {
    :new_report => (block, ["Report a pickup"])
    :correct_report => (block, [css(".reports tr:first-child .ghost"), "Correct"])
    :edit_block => (manage, [first_block, "Edit"])
    :merge_blocks => (manage, [first_block, "Merge into…"])
    :new_change => (block, ["Add a street change"])
    :correct_change => (block, [css(".changes tr:first-child .ghost"), "Correct"])
    :start_neighborhood => ("/", ["Start a neighborhood"])
  }

  tab.visit(address)
  for step in steps { tab.click(step) }
}

// ## Figures and tables

// The first block's, in pieces a day.
pub fn rate_shown(tab: BrowserTab) -> Text { tab.texts(css(".figures dd"))[1] }

// Oak St's estimate, rate and labels, which have to be the same on its card and on its screen.
pub fn figures(street: Oak) -> List<Text> {
  tab = street.ann.open_tab("/n/{street.id}")
  card = ".block:has([href$='{street.oak}'])"
  on_card = tab.texts(css("{card} dd"))[..2] + tab.texts(css("{card} .badge"))
  tab.click("Oak St")
  expect on_card
    == tab.texts(css(".figures dd"))[..2] + tab.texts(css("main > header .badge, .figures .badge"))
  tab.close()
  on_card
}

// The results of a block's street changes, newest first.
pub fn results(person: TestClient, id: Str, block_id: Str) -> List<Text> {
  tab = person.open_tab("/n/{id}/blocks/{block_id}")
  texts = tab.texts(css(".changes .result"))
  tab.close()
  texts
}

// A column of the table of reports, counting from 1.
pub fn column(tab: BrowserTab, number: Int) -> List<Text> {
  tab.texts(css(".reports tbody td:nth-child({number})"))
}

// ## Phones and their notices

pub fn phone(person: TestClient, address: Str) -> BrowserTab {
  tab = person.open_tab(address)
  tab.resize(390, 800)

  // Asking about the layout is also what moves a test to Chromium.
  expect not tab.overflows_horizontally(css("html"))
  tab
}

pub table Connection | mode: NetworkMode {
  good               | :ok
  lost_request       | :lost_request(1)
  lost_reply         | :lost_reply(1)
  slow               | :late_reply(10s)
  repeating          | :repeat(5s)
}

// The lines that a tab shows, and that the same screen doesn't on a device that has just opened it.
pub fn notices(tab: BrowserTab, person: TestClient) -> List<Text> {
  shown = tab.screen()
  fresh = person.open_tab(tab.address(), browser: "another phone")
  fresh.resize(390, 800)
  plain = fresh.screen()
  fresh.close()
  shown.lines().filter(line => not plain.lines().has(line)).map(line => Text(line))
}
