// A tap outside a form, from a phone, in Chromium.
import test_tabs { BrowserTab, css }
import server/scenarios
import ./browsing { Form, fill_in_report, open_form, phone, rate_shown }
import ./fixtures { Oak, bin, new_block, oak_street }
import ./main { play }
import ./street_changes

with scenarios, test_tabs

fn tap_outside(tab: BrowserTab) {
  tab.finger_down(css("dialog"), -8.0, -8.0)
  tab.finger_up()
}

fn click_outside(tab: BrowserTab) {
  tab.point_at(css("dialog"), -8.0, -8.0)
  tab.pointer_down()
  tab.pointer_up()
}

test "a tap outside the report form leaves it as it was, to be saved or canceled" {
  set_time_limit(120s)
  play(() => {
    Oak { id, oak, ann, .. } = oak_street([(10, 100)])
    tab = phone(ann, "/n/{id}")
    fill_in_report(tab, "Oak St", "55", note: "Cups")
    tap_outside(tab)
    expect tab.count(css("dialog")) == 1 and rate_shown(tab) == "–"
    expect ["Which block?", "Day", "Pieces collected", "Note (optional)"].map(it => tab.value(it))
      == [oak, "2027-03-01", "55", "Cups"]
    expect tab.is_checked("Yes, fully clean")

    (ending, rate) = each(("Save report", "5.5"), ("Cancel", "–"), ("escape", "–"))
    if ending == "escape" { tab.press(ending) } else { tab.click(ending) }
    expect tab.count(css("dialog")) == 0 and rate_shown(tab) == rate
  })
}

table text_field(form: Form) -> Str {
  :new_report or :correct_report => "Note (optional)"
  :edit_block                    => "Block name"
  :merge_blocks                  => "Block to keep"
  :new_change or :correct_change => "What changed?"
  :start_neighborhood            => "Neighborhood name"
}

test "a tap or a click outside any form changes nothing, and Cancel or Escape closes it" {
  set_time_limit(120s)
  play(() => {
    Oak { id, oak, lea, .. } = oak_street([(10, 100)])
    _ = new_block(lea, id, "Ash St")
    _ = lea.send(Server.street_changes.add(id, oak, bin(1)))
    (tab, form) = (phone(lea, "/"), each(Form.all))
    for is_touch in [true, false] {
      open_form(tab, id, oak, form)
      tab.type(text_field(form), "Ash")
      if form is :merge_blocks { tab.click(css("[role=option]", text: "Ash St")) }
      entered = tab.screen()
      if is_touch { tap_outside(tab) } else { click_outside(tab) }
      expect tab.screen() == entered and tab.value(text_field(form)).starts_with("Ash")

      if is_touch { tab.click("Cancel") } else { tab.press("escape") }
      expect tab.count(css("dialog")) == 0
    }
  })
}

test "a tap outside keeps a name that's half typed in a picker, with its list open" {
  set_time_limit(120s)
  play(() => {
    Oak { id, oak, lea, .. } = oak_street([(10, 100)])
    _ = new_block(lea, id, "Ash St")
    (form, field) =
      each((Form.merge_blocks, "Block to keep"), (Form.start_neighborhood, "Time zone"))
    tab = phone(lea, "/")
    open_form(tab, id, oak, form)
    tab.type(field, "As")
    tap_outside(tab)
    expect tab.value(field) == "As"
  })
}
