// test/full_account.py and test/full_neighborhood.py try the limits on reports.
import calls { Seen }
import tasks
import test_tabs { css }
import server/scenarios { TestClient }
import ./blocks
import ./crew
import ./fixtures { Elmwood, code_of, elmwood, id_in_crew, start_elmwood }
import ./main { play }
import ./neighborhoods { Settings }
import ./litter

// ## Blocks

// It has 499 blocks, one of which is retired.
fn nearly_full_elmwood() -> Elmwood {
  place = elmwood()
  place.lea.send(Server.blocks.set_retired(place.id, place.mill, true))
  for names in List.filled_by(497, n => "Block {n}").chunks(200) {
    place.lea.send(Server.blocks.add(place.id, names.join("\n")))
  }

  place
}

test "a list that would pass 500 blocks is refused whole" with scenarios, test_tabs {
  play(() => {
    Elmwood { id, lea, market, mill, .. } = nearly_full_elmwood()
    tab = lea.open_tab("/n/{id}/manage")
    tab.type("New blocks, one on each line", "Oak St\nAsh St")
    tab.click("Add blocks")
    expect tab.is_visible("A neighborhood can have at most 500 blocks, counting retired ones.")
    expect lea.send(Server.blocks.list(id)).size == 499
    tab.close()

    lea.send(Server.blocks.add(id, "\nOak St\n\n"))
    expect lea.send(Server.blocks.add(id, "Ash St")) fails e and e.message.contains("500 blocks")
    lea.send(Server.blocks.set_retired(id, mill, false))
    seen = copy lea.send(Server.litter.record(id, market)).block
    lea.send(Server.blocks.delete(id, Seen.of(seen)))
    lea.send(Server.blocks.add(id, "Ash St"))
  })
}

test "of two blocks that are added at once, just one gets the last place" with scenarios {
  set_time_limit(120s)
  play(() => {
    Elmwood { id, lea, .. } = nearly_full_elmwood()
    simulate(only: [], () => {
      replies = tasks.map_index(2, i => lea.post_call(Server.blocks.add(id, "New {i}")))
      expect replies.map(it => it.status()).sorted() == [200, 400]
      expect lea.send(Server.blocks.list(id)).size == 500
    })
  })
}

// ## Leading

fn count_led(person: TestClient) -> Int {
  person.send(Server.neighborhoods.mine()).count(it => it.is_leader)
}

test "someone who leads 10 neighborhoods can join another, but not start or be handed one"
    with scenarios, test_tabs {
  play(() => {
    Elmwood { id, lea, ann, .. } = elmwood()
    for _ in 0..9 { _ = start_elmwood(lea) }
    tab = lea.open_tab("/")
    tab.click("Start a neighborhood")
    tab.type("Neighborhood name", "One more")
    tab.click("Start")
    expect tab.is_visible("An account can lead at most 10 neighborhoods. Hand one over first.")

    anns = start_elmwood(ann)
    lea.send(Server.crew.join(anns, code_of(ann, anns)))
    anns_tab = ann.open_tab("/n/{anns}/crew")
    for step in ["Options for lea", "Hand over the lead", "Hand over"] { anns_tab.click(step) }
    expect anns_tab.has_text(css("body"), "at most 10 neighborhoods, so they can't take another.")

    // Handing one to herself doesn't give her another.
    lea.send(Server.crew.hand_over(id, id_in_crew(lea, id)))
    expect count_led(lea) == 10

    lea.send(Server.crew.hand_over(id, id_in_crew(ann, id)))
    tab.click("Start")
    expect count_led(lea) == 10
  })
}

test "if someone starts a tenth neighborhood just as they're handed one, they get only one"
    with scenarios {
  play(() => {
    Elmwood { id, lea, ann, .. } = elmwood()
    for _ in 0..9 { _ = start_elmwood(ann) }
    ann_id = id_in_crew(ann, id)
    simulate(only: [], () => {
      replies = tasks.map_index(2, i => match i {
        0 => ann.post_call(Server.neighborhoods.start(Settings { name: "Tenth", zone: "UTC" }))
        else => lea.post_call(Server.crew.hand_over(id, ann_id))
      })

      expect replies.map(it => it.status()).sorted() == [200, 400] and count_led(ann) == 10
    })
  })
}
