import tasks
import test_tabs { css, open_tab }
import server/scenarios { becomes_true }
import ./account { join_by_form, joined, signed_in }
import ./fixtures {
  Elmwood, Oak, code_of, id_in_crew, littered_elmwood, oak_street, start_elmwood, volunteer,
}
import ./main { play }
import ./neighborhoods
import ./people

with scenarios

test "only the current link lets someone in, and only the leader sees it" {
  play(() => {
    (lea, mal) = (joined("lea"), signed_in("admin"))
    (id, other_id) = (start_elmwood(lea), start_elmwood(mal))
    (ann, old_code) = (volunteer(lea, id, "ann"), code_of(lea, id))
    expect ann.send(Server.crew.list(id)).invitation_code is none
    expect ann.send(Server.crew.replace_link(id)) fails e and e.kind is :forbidden

    lea.send(Server.crew.replace_link(id))
    for code in [old_code, code_of(mal, other_id), ""] {
      expect mal.send(Server.crew.welcome(id, code)) fails e and e.kind is :not_found
      expect mal.send(Server.crew.join(id, code)) fails e and e.kind is :not_found
    }

    expect mal.send(Server.crew.list(id)) fails e and e.kind is :not_found
  })
}

test "someone whom the leader removes can't come back by their old link" {
  play(() => {
    lea = joined("lea")
    id = start_elmwood(lea)
    (ann, bo, code) = (volunteer(lea, id, "ann"), volunteer(lea, id, "bo"), code_of(lea, id))
    removal = Server.crew.remove(id, id_in_crew(bo, id))
    expect ann.send(removal) fails e and e.kind is :forbidden
    lea.send(removal)
    expect bo.send(Server.crew.list(id)) fails e and e.kind is :not_found
    expect bo.send(Server.crew.join(id, code)) fails e and e.kind is :not_found
  })
}

test "someone can't dodge their removal by leaving and joining again as it happens" {
  play(() => {
    lea = joined("lea")
    id = start_elmwood(lea)
    (bo, code) = (volunteer(lea, id, "bo"), code_of(lea, id))
    bo_id = id_in_crew(bo, id)
    simulate(only: [], () => {
      replies = tasks.map_index(3, i => match i {
        0 => bo.post_call(Server.crew.leave(id))
        1 => lea.post_call(Server.crew.remove(id, bo_id))
        else => bo.post_call(Server.crew.join(id, code))
      })

      expect replies[1].status() == 200 and replies.all(it => it.status() is 200 | 404)
      expect lea.send(Server.crew.list(id)).people.map(it => it.name) == ["lea"]
      expect bo.send(Server.crew.join(id, code)) fails e and e.kind is :not_found
    })
  })
}

test "the leader can only leave after handing the lead to someone in the crew" {
  play(() => {
    lea = joined("lea")
    id = start_elmwood(lea)
    (ann, bo) = (volunteer(lea, id, "ann"), volunteer(lea, id, "bo"))
    (ann_id, bo_id) = (id_in_crew(ann, id), id_in_crew(bo, id))
    bo.send(Server.crew.leave(id))
    expect lea.send(Server.crew.leave(id)) fails e and e.message.starts_with("Hand the lead")
    expect lea.send(Server.crew.remove(id, id_in_crew(lea, id))) fails e and e.kind is :invalid
    expect lea.send(Server.crew.hand_over(id, bo_id)) fails e and e.kind is :invalid
    expect ann.send(Server.crew.hand_over(id, ann_id)) fails e and e.kind is :forbidden

    lea.send(Server.crew.hand_over(id, ann_id))
    expect lea.send(Server.crew.replace_link(id)) fails e and e.kind is :forbidden
    lea.send(Server.crew.leave(id))
    expect ann.send(Server.crew.list(id)).people.map(it => (it.name, it.is_leader))
      == [("ann", true)]
  })
}

test "the lead isn't handed to someone whose account is disabled" {
  play(() => {
    (lea, admin) = (joined("lea"), signed_in("admin"))
    id = start_elmwood(lea)
    bo_id = id_in_crew(volunteer(lea, id, "bo"), id)
    admin.send(Server.people.set_disabled(bo_id, true))
    expect lea.send(Server.crew.hand_over(id, bo_id)) fails e and e.message.contains("disabled")
    expect lea.send(Server.neighborhoods.one(id)).is_leader

    admin.send(Server.people.set_disabled(bo_id, false))
    lea.send(Server.crew.hand_over(id, bo_id))
    expect lea.send(Server.neighborhoods.one(id)).leader == "bo"
  })
}

// ## Through the page

test "a visitor follows the leader's link, makes an account, joins, and leaves" with test_tabs {
  play(() => {
    lea = joined("lea")
    id = start_elmwood(lea)
    (leaders_tab, path) = (lea.open_tab("/n/{id}/crew"), "/join/{id}/{code_of(lea, id)}")
    expect leaders_tab.value("Invitation link").ends_with(path)

    tab = open_tab(path, browser: "phone")
    expect tab.has_text(css(".alert"), "You're invited")
    join_by_form(tab, "ann")
    tab.click("Join the crew")
    expect tab.address() == "/n/{id}"
    expect becomes_true(15s, () => leaders_tab.is_visible("Options for ann"))

    tab.visit("/n/{id}/crew")
    expect not tab.is_visible("Invitation link") and tab.count(css("li button")) == 0
    tab.click("Leave the crew")
    tab.click("Leave")
    expect tab.is_visible("You aren't in a crew yet")
  })
}

test "the leader replaces the link, which shuts out newcomers and nobody else" with test_tabs {
  play(() => {
    Oak { id, lea, .. } = oak_street()
    (tab, bo) = (lea.open_tab("/n/{id}/crew"), joined("bo"))
    old_link = tab.value("Invitation link")
    for step in ["Replace link", "Replace"] { tab.click(step) }
    new_link = tab.value("Invitation link")
    expect new_link != old_link

    bos_tab = bo.open_tab(path_of(old_link))
    expect bos_tab.has_text(css("h1"), "That invitation link doesn't work.")
    bos_tab.visit(path_of(new_link))
    bos_tab.click("Join the crew")
    expect lea.send(Server.crew.list(id)).people.map(it => it.name).sorted() == ["ann", "bo", "lea"]
  })
}

fn path_of(link: Str) -> Text {
  "/join/{link.cut_text("/join/").1 else panic("it's an invitation link")}"
}

test "the leader removes one volunteer, and hands the lead to another" with test_tabs {
  play(() => {
    lea = joined("lea")
    id = start_elmwood(lea)
    (ann, bo) = (volunteer(lea, id, "ann"), volunteer(lea, id, "bo"))
    (tab, bos_tab) = (lea.open_tab("/n/{id}/crew"), bo.open_tab("/n/{id}/crew"))
    for step in ["Options for bo", "Remove from the crew", "Remove"] { tab.click(step) }
    expect becomes_true(15s, () => bos_tab.has_text(css("h1"), "You aren't in that neighborhood"))

    for step in ["Options for ann", "Hand over the lead", "Hand over"] { tab.click(step) }
    expect tab.is_visible("Leave the crew") and not tab.is_visible("Invitation link")
    expect ann.send(Server.neighborhoods.one(id)).is_leader
  })
}

test "the crew's screen adds up each person's pickups, and the total keeps a leaver's"
    with test_tabs {
  play(() => {
    Elmwood { id, ann, bo, .. } = littered_elmwood()
    tab = ann.open_tab("/n/{id}/crew")
    expect tab.texts(css(".person small"))
      == ["956 pieces in 5 pickups", "455 pieces in 4 pickups", "No pickups yet"]
    bo.send(Server.crew.leave(id))
    tab.reload()
    expect tab.count(css(".person")) == 2 and tab.is_visible("1,411 pieces in 9 pickups")
  })
}
