import tasks
import test_tabs { css }
import server/scenarios { anonymous, wait }
import ./account { signed_in }
import ./blocks
import ./crew
import ./fixtures {
  Oak, bin, four_cleanings, id_in_crew, move_to_honolulu, new_block, oak_street, volunteer,
}
import ./litter
import ./main { play }
import ./reports

with scenarios

fn Oak.saved(self) -> List<ChangeDetails> {
  @ann.send(Server.litter.record(@id, @oak)).changes.map(it => it.details)
}

test "the leader adds, corrects and deletes a street change, and a volunteer sees it"
    with test_tabs {
  play(() => {
    street = oak_street(four_cleanings)
    Oak { id, oak, lea, ann } = street
    (tab, anns) = (lea.open_tab("/n/{id}/blocks/{oak}"), ann.open_tab("/n/{id}/blocks/{oak}"))
    tab.click("Add a street change")
    expect tab.value("Day of the change") == "2027-03-01"
    expect tab.has_text(css("form"), "A full cleaning on the day of the change wastes no stretch.")
    tab.type("What changed?", "  ")
    tab.click("Save")
    expect tab.is_visible("Enter a label of up to 80 characters.")
    tab.type("What changed?", "New bin")
    for (date, why) in [
      ("1999-12-31", "Check the year, which has to be 2000 or later."),
      ("2027-03-02", "That day hasn't come yet in this neighborhood."),
    ] {
      tab.type("Day of the change", date)
      tab.click("Save")
      expect tab.is_visible(why) and street.saved().is_empty()
    }

    tab.type("Day of the change", "2027-02-01")
    tab.click("Save")
    wait(15s)
    expect anns.texts(css(".changes td"))[..5] == [
      "Feb 1, 2027",
      "New bin",
      "20 a day 560 pieces in 28 days",
      "4 a day 56 pieces in 14 days",
      "Down 80%",
    ]
    expect anns.count(css(".changes button")) == 0

    for step in ["Options for New bin on Feb 1, 2027", "Correct"] { tab.click(step) }
    tab.type("Day of the change", "2027-01-25")
    tab.click("Save")
    expect tab.is_visible("Down 60%") and street.saved() == [bin(35)]

    for step in ["Options for New bin on Jan 25, 2027", "Delete", "Delete"] { tab.click(step) }
    expect tab.texts(css(".figures dd")) == ["98", "14", "7"] and street.saved().is_empty()
  })
}

test "a block's screen has all 20 of its street changes, even with no reports, or retired"
    with test_tabs {
  play(() => {
    Oak { id, lea, .. } = oak_street(four_cleanings)
    ash = new_block(lea, id, "Ash St")
    for days in 0..20 { _ = lea.send(Server.street_changes.add(id, ash, bin(days))) }
    lea.send(Server.blocks.set_retired(id, ash, true))
    tab = lea.open_tab("/n/{id}/blocks/{ash}")
    expect tab.texts(css(".period")) == List.filled(40, "Not measured 0 pieces in 0 days")
    expect tab.is_visible("Options for New bin on Feb 10, 2027")
    expect not tab.is_visible("Add a street change") and not tab.is_visible("Still measuring")
  })
}

test "a street change is saved once whatever the network does" with test_tabs {
  play(() => {
    street = oak_street(four_cleanings)
    tab = street.lea.open_tab("/n/{street.id}/blocks/{street.oak}")
    tab.click("Add a street change")
    tab.type("What changed?", "New bin")
    tab.set_network(each(:lost_request(1), :lost_reply(1), :repeat(5s)))
    tab.click("Save")
    wait(45s)
    expect street.saved() == [bin(0)] and not tab.is_visible("Save")
  })
}

test "a block's street changes are kept in order, and never two on a day or one for tomorrow" {
  play(() => {
    street = oak_street(four_cleanings)
    Oak { id, oak, lea, .. } = street
    ids = [28, 0, 40].map(days => street.add(bin(days)))
    for (days, why) in [(-1, "That day hasn't come"), (28, "already has a street change")] {
      expect street.add(bin(days)) fails e and e.message.contains(why) and e.field == "date"
      expect lea.send(
        Server.street_changes.update(id, oak, ids[2], Edit.of(bin(40), bin(days)))
      ) fails e and e.message.contains(why)
    }

    expect street.saved() == [bin(40), bin(28), bin(0)]

    renamed = ChangeDetails { ..bin(28), label: "Two bins" }
    _ = lea.send(Server.street_changes.update(id, oak, ids[0], Edit.of(bin(28), renamed)))
    _ = lea.send(Server.street_changes.update(id, oak, ids[2], Edit.of(bin(40), bin(5))))
    _ = lea.send(Server.street_changes.add(id, new_block(lea, id, "Ash St"), bin(28)))
    expect street.saved() == [renamed, bin(5), bin(0)]
  })
}

test "a correction or deletion from a screen that's out of date saves nothing" {
  play(() => {
    street = oak_street(four_cleanings)
    Oak { id, oak, lea, .. } = street
    bin_id = street.add(bin(28))
    correction = Server.street_changes.update(id, oak, bin_id, Edit.of(bin(28), bin(30)))
    _ = lea.send(Server.street_changes.update(id, oak, bin_id, Edit.of(bin(28), bin(35))))
    expect lea.send(correction) fails e and e.code == "changed_elsewhere"
    expect lea.send(Server.street_changes.delete(id, oak, bin_id, Seen.of(bin(28)))) fails e
      and e.code == "changed_elsewhere"
    expect street.saved() == [bin(35)]

    lea.send(Server.street_changes.delete(id, oak, bin_id, Seen.of(bin(35))))
    expect lea.send(correction) fails e and e.message == "That street change has been deleted."
  })
}

test "of two street changes that arrive at once, just one gets the last place, or the day" {
  set_time_limit(120s)
  play(() => {
    street = oak_street(four_cleanings)
    Oak { id, oak, lea, .. } = street
    (count, gap, why) = each((19, 1, "at most 20"), (1, 0, "already has"))
    for days in 0..count { _ = street.add(bin(days)) }
    simulate(only: [], () => {
      replies = tasks.map_index(
        2,
        i => lea.post_call(Server.street_changes.add(id, oak, bin(30 + i * gap))),
      )
      expect replies.map(it => it.status()).sorted() == [200, 400]
      expect replies.any(it => it.contains(why)) and street.saved().size == count + 1
    })
  })
}

test "a block that's full or retired takes no new street change, but its own can be changed" {
  play(() => {
    street = oak_street(four_cleanings)
    Oak { id, oak, lea, .. } = street
    ids = List.filled_by(20, days => street.add(bin(days)))
    expect street.add(bin(50)) fails e and e.message.contains("at most 20")
    lea.send(Server.blocks.set_retired(id, oak, true))
    _ = lea.send(Server.street_changes.update(id, oak, ids[0], Edit.of(bin(0), bin(40))))
    lea.send(Server.street_changes.delete(id, oak, ids[1], Seen.of(bin(1))))
    expect street.add(bin(50)) fails e and e.message.contains("retired")

    lea.send(Server.blocks.set_retired(id, oak, false))
    _ = street.add(bin(50))
    expect street.saved()[..3] == [bin(50), bin(40), bin(19)] and street.saved().size == 20
  })
}

test "only the current leader adds, corrects or deletes a street change" {
  play(() => {
    street = oak_street(four_cleanings)
    Oak { id, oak, lea, ann } = street
    bin_id = street.add(bin(28))
    correction = Server.street_changes.update(id, oak, bin_id, Edit.of(bin(28), bin(35)))
    bo = volunteer(lea, id, "bo")
    lea.send(Server.crew.hand_over(id, id_in_crew(ann, id)))
    for (person, status) in [
      (copy lea, 403),
      (bo, 403),
      (signed_in("admin"), 404),
      (anonymous(), 401),
    ] {
      replies = [
        person.post_call(Server.street_changes.add(id, oak, bin(3))),
        person.post_call(correction),
        person.post_call(Server.street_changes.delete(id, oak, bin_id, Seen.of(bin(28)))),
      ]
      expect replies.all(it => it.status() == status)
    }

    expect street.saved() == [bin(28)]
    _ = ann.send(correction)
    expect street.saved() == [bin(35)]
  })
}

test "a street change that a new time zone leaves ahead of today still counts" with test_tabs {
  play(() => {
    street = oak_street(four_cleanings)
    Oak { id, oak, lea, .. } = street
    bin_id = street.add(bin(0))
    move_to_honolulu(lea, id)

    tab = lea.open_tab("/n/{id}/blocks/{oak}")
    expect tab.is_visible("Still measuring") and tab.texts(css(".flags p")) == ["New bin"]
    expect (tab.attribute(css(".plot .change"), "style") else "").contains("left: 100%")

    // It doesn't get in the way of the block's others.
    _ = street.add(bin(28))
    _ = lea.send(Server.street_changes.update(id, oak, bin_id, Edit.of(bin(0), bin(0))))
    renaming = Edit.of(bin(0), ChangeDetails { ..bin(0), label: "Two bins" })
    expect lea.send(Server.street_changes.update(id, oak, bin_id, renaming)) fails e
      and e.message.contains("hasn't come")
    expect street.saved() == [bin(28), bin(0)]
  })
}

test "deleting all of the leader's reports deletes no street change, and the block can then go" {
  play(() => {
    street = oak_street(four_cleanings)
    Oak { id, lea, .. } = street
    _ = street.add(bin(28))
    expect lea.send(Server.reports.delete_all_by(id, id_in_crew(lea, id), 4)) is :done
    expect street.saved() == [bin(28)]
    lea.send(Server.blocks.delete(id, Seen.of(copy lea.send(Server.blocks.list(id))[0])))
    expect lea.send(Server.blocks.list(id)).is_empty()
  })
}
