// Filling in the forms from a phone, in Chromium.
import test_server { NetworkMode }
import test_tabs { BrowserTab, css }
import server/scenarios { TestClient, becomes_true, wait }
import ./browsing { Form, fill_in_report, open_form, rate_shown }
import ./fixtures { Oak, bin, cleaned_today, new_block, oak_street }
import ./main { play }
import ./street_changes

with scenarios, test_tabs

fn phone(person: TestClient, address: Str) -> BrowserTab {
  tab = person.open_tab(address)
  tab.resize(390, 800)

  // Asking about the layout is also what moves a test to Chromium.
  expect not tab.overflows_horizontally(css("html"))
  tab
}

// The lines that a tab shows, and that the same screen doesn't on a device that has just opened it.
fn notices(tab: BrowserTab, person: TestClient) -> List<Text> {
  shown = tab.screen()
  fresh = person.open_tab(tab.address(), browser: "another phone")
  fresh.resize(390, 800)
  plain = fresh.screen()
  fresh.close()
  shown.lines().filter(line => not plain.lines().has(line)).map(line => Text(line))
}

const thanks = "Thank you! Your pickup is saved. [Dismiss: ×]"

// ## A report that has been saved

test "after Count both, the thanks is the only notice, and the next form is blank" {
  set_time_limit(120s)
  play(() => {
    Oak { id, oak, ann, .. } = oak_street(cleaned_today)
    tab = phone(ann, each("/n/{id}", "/n/{id}/blocks/{oak}"))
    expect rate_shown(tab) == "4"
    fill_in_report(tab, "Oak St", "40", note: each(none, some("Cups")))
    for step in ["Save report", "Count both"] { tab.click(step) }
    expect notices(tab, ann) == [thanks]
    wait(1m)
    expect notices(tab, ann).is_empty() and rate_shown(tab) == "8"
    tab.click("Report a pickup")
    expect tab.value("Pieces collected") == "" and tab.value("Note (optional)") == ""
  })
}

test "after Go back, another count is saved with no question and no warning" {
  play(() => {
    Oak { id, ann, .. } = oak_street(cleaned_today)
    tab = phone(ann, "/n/{id}")
    fill_in_report(tab, "Oak St", "40")
    for step in ["Save report", "Go back"] { tab.click(step) }
    expect tab.value("Pieces collected") == "40"
    tab.type("Pieces collected", "30")
    tab.click("Save report")
    expect notices(tab, ann) == [thanks] and rate_shown(tab) == "7"
  })
}

// What may come between a first press of "Save report" and the one that saves it.
type Detour = goes_back | escapes_question | mistypes_count | picks_tomorrow | cancels_and_reopens
type Detours = List<Detour> where it.size <= 3

fn take_detour(tab: BrowserTab, detour: Detour) {
  match detour {
    :goes_back => for step in ["Save report", "Go back"] { tab.click(step) }
    :escapes_question => {
      tab.click("Save report")
      tab.press("escape")
    }
    :mistypes_count => refused_with(tab, "Pieces collected", "4o")
    :picks_tomorrow => refused_with(tab, "Day", "2027-03-02")
    :cancels_and_reopens => {
      for step in ["Save report", "Go back", "Cancel"] { tab.click(step) }
      fill_in_report(tab, "Oak St", "40")
    }
  }
}

fn refused_with(tab: BrowserTab, field: Str, slip: Str) {
  meant = tab.value(field)
  tab.type(field, slip)
  tab.click(css("form .primary"))
  tab.type(field, meant)
}

table Connection | mode: NetworkMode {
  good           | :ok
  lost_request   | :lost_request(1)
  lost_reply     | :lost_reply(1)
  slow           | :late_reply(10s)
  repeating      | :repeat(5s)
}

type Afterward = stays | reloads | leaves_and_returns

test "however a report came to be saved, the page never says that it may not be" (
  detours: Detours,
  is_repeat: Bool,
  connection: Connection,
  afterward: Afterward,
) {
  play(() => {
    Oak { id, ann, .. } = oak_street(cleaned_today)
    tab = ann.open_tab("/n/{id}")
    tab.resize(390, 800)
    fill_in_report(tab, "Oak St", "40", note: "Cups")
    for detour in detours { take_detour(tab, detour) }
    if is_repeat { tab.click("Save report") } else { tab.type("Pieces collected", "30") }
    tab.set_network(connection.mode)
    tab.click(if is_repeat { "Count both" } else { "Save report" })
    expect becomes_true(30s, () => tab.has_text(css("body"), "Your pickup is saved."))
    expect notices(tab, ann) == [thanks]

    match afterward {
      :stays => {}
      :reloads => tab.reload()
      :leaves_and_returns => {
        tab.click("Crew")
        tab.back()
      }
    }

    wait(1m)
    expect notices(tab, ann).is_empty() and rate_shown(tab) == if is_repeat { "8" } else { "7" }
  })
}

test "nor does it once a correction has been saved" {
  play(() => {
    Oak { id, oak, lea, .. } = oak_street(cleaned_today)
    tab = lea.open_tab("/n/{id}/blocks/{oak}")
    tab.resize(390, 800)
    for step in ["Options for 40 pieces from Oak St", "Correct"] { tab.click(step) }
    tab.type("Pieces collected", "30")
    refused_with(tab, "Day", "2027-03-02")
    tab.set_network(each(Connection.all).mode)
    tab.click("Save changes")
    wait(30s)
    expect notices(tab, lea).is_empty() and rate_shown(tab) == "3"
  })
}

// ## A tap outside a form

fn tap_outside(tab: BrowserTab) {
  tab.finger_down(css("dialog"), -8.0, -8.0)
  tab.finger_up()
}

fn click_outside(tab: BrowserTab) {
  tab.point_at(css("dialog"), -8.0, -8.0)
  tab.pointer_down()
  tab.pointer_up()
}

test "a tap outside the report form leaves it as it was, to be saved or canceled" {
  set_time_limit(120s)
  play(() => {
    Oak { id, oak, ann, .. } = oak_street([(10, 100)])
    tab = phone(ann, "/n/{id}")
    fill_in_report(tab, "Oak St", "55", note: "Cups")
    tap_outside(tab)
    expect tab.count(css("dialog")) == 1 and rate_shown(tab) == "–"
    expect ["Which block?", "Day", "Pieces collected", "Note (optional)"].map(it => tab.value(it))
      == [oak, "2027-03-01", "55", "Cups"]
    expect tab.is_checked("Yes, fully clean")

    (ending, rate) = each(("Save report", "5.5"), ("Cancel", "–"), ("escape", "–"))
    if ending == "escape" { tab.press(ending) } else { tab.click(ending) }
    expect tab.count(css("dialog")) == 0 and rate_shown(tab) == rate
  })
}

table text_field(form: Form) -> Str {
  :new_report or :correct_report => "Note (optional)"
  :edit_block                    => "Block name"
  :merge_blocks                  => "Block to keep"
  :new_change or :correct_change => "What changed?"
  :start_neighborhood            => "Neighborhood name"
}

test "a tap or a click outside any form changes nothing, and Cancel or Escape closes it" {
  set_time_limit(120s)
  play(() => {
    Oak { id, oak, lea, .. } = oak_street([(10, 100)])
    _ = new_block(lea, id, "Ash St")
    _ = lea.send(Server.street_changes.add(id, oak, bin(1)))
    (tab, form) = (phone(lea, "/"), each(Form.all))
    for is_touch in [true, false] {
      open_form(tab, id, oak, form)
      tab.type(text_field(form), "Ash")
      if form is :merge_blocks { tab.click(css("[role=option]", text: "Ash St")) }
      entered = tab.screen()
      if is_touch { tap_outside(tab) } else { click_outside(tab) }
      expect tab.screen() == entered and tab.value(text_field(form)).starts_with("Ash")

      if is_touch { tab.click("Cancel") } else { tab.press("escape") }
      expect tab.count(css("dialog")) == 0
    }
  })
}

test "a tap outside keeps a name that's half typed in a picker, with its list open" {
  set_time_limit(120s)
  play(() => {
    Oak { id, oak, lea, .. } = oak_street([(10, 100)])
    _ = new_block(lea, id, "Ash St")
    (form, field) =
      each((Form.merge_blocks, "Block to keep"), (Form.start_neighborhood, "Time zone"))
    tab = phone(lea, "/")
    open_form(tab, id, oak, form)
    tab.type(field, "As")
    tap_outside(tab)
    expect tab.value(field) == "As"
  })
}
