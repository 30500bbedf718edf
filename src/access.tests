import calls { Edit, Seen }
import extra/data_table { Query }
import server/access_test { Customer }
import server/request_search
import server/scenarios { TestClient, anonymous }
import server/two_worlds
import ./account { joined, signed_in }
import ./blocks
import ./crew
import ./fixtures {
  Elmwood, bin, code_of, dated, elmwood, id_in_crew, littered_elmwood, pickup, volunteer,
}
import ./litter
import ./main { play }
import ./merging
import ./neighborhoods { Settings }
import ./people { invited }
import ./report_log
import ./reports
import ./street_changes { ChangeDetails }
import ./change_log

// This fails if a user can see or change what's another's, or use what's only for staff. It finds
// each export by itself.
test "each route keeps users apart" with scenarios {
  set_time_limit(5m)
  access_test.run(play, set_up_users, exceptions)
}

// This set-up has no staff, who could disable the leader before the removal.
test "someone who is removed from a crew keeps no access to it" with scenarios {
  set_time_limit(5m)
  more: List<access_test.Exception> = [
    :untested("/_calls/people/*"),  // The test above has these.

    // The test gives the leaver current links to the leader's other neighborhoods, which rightly
    // work. crew.tests shows that the link they joined by doesn't.
    :outlives_removal("POST /_calls/crew/welcome"),
    :outlives_removal("POST /_calls/crew/join"),
  ]

  access_test.run(play, set_up_removal, exceptions + more)
}

const exceptions: List<access_test.Exception> = [
  :shared("/_calls/account/join"),
  :shared("/_calls/reset/*"),
  :shared("/_calls/neighborhoods/zones"),

  // An invitation works for whoever has its link. crew.tests tries wrong and old ones.
  :shared_input("POST /_calls/crew/welcome", "id"),
  :shared_input("POST /_calls/crew/welcome", "code"),
  :shared_input("POST /_calls/crew/join", "id"),
  :shared_input("POST /_calls/crew/join", "code"),
]

// The tests above let a `:shared` route send anything. This one plays a scene twice, changing only
// a secret, and fails if any route then sends an outsider something different.
test "only staff can tell what a member's email address is" with scenarios {
  set_time_limit(5m)
  two_worlds.run(play, worlds => {
    (admin, (bo, _)) = (signed_in("admin"), invited("bo"))
    _ = worlds.secretly_either(
      owner: admin,
      outsiders: [bo, anonymous()],
      () => admin.post_call(Server.people.invite("Ann", "ann@example.com", :member)),
      () => admin.post_call(Server.people.invite("Ann", "amy@example.com", :member)),
    )
  })
}

test "someone who has been removed can't tell what the crew reports" with scenarios {
  set_time_limit(5m)
  two_worlds.run(play, worlds => {
    Elmwood { id, lea, ann, bo, market, .. } = elmwood()
    lea.send(Server.crew.remove(id, id_in_crew(bo, id)))
    _ = worlds.secretly_either(
      owner: ann,
      outsiders: [copy bo],
      () => ann.post_call(Server.reports.add(id, pickup(market, dated("2027-02-01"), 9))),
      () => ann.post_call(Server.reports.add(id, pickup(market, dated("2027-02-20"), 70))),
    )

    expect bo.send(Server.litter.overview(id)) fails e and e.kind is :not_found
    expect bo.send(Server.litter.record(id, market)) fails e and e.kind is :not_found
    expect bo.send(Server.crew.leave(id)) fails e and e.kind is :not_found
  })
}

// The first test lets staff see everything, which is right for accounts and wrong for reports.
test "an admin can't tell what a crew reports" with scenarios {
  set_time_limit(5m)
  two_worlds.run(play, worlds => {
    Elmwood { id, ann, market, .. } = elmwood()
    admin = signed_in("admin")
    _ = worlds.secretly_either(
      owner: ann,
      outsiders: [copy admin],
      () => ann.post_call(Server.reports.add(id, pickup(market, dated("2027-02-01"), 9))),
      () => ann.post_call(Server.reports.add(id, pickup(market, dated("2027-02-20"), 70))),
    )

    expect admin.send(Server.litter.record(id, market)) fails e and e.kind is :not_found
  })
}

test "neither an admin nor someone who has been removed can tell what has changed on a street"
    with scenarios {
  set_time_limit(5m)
  two_worlds.run(play, worlds => {
    Elmwood { id, lea, bo, market, .. } = elmwood()
    lea.send(Server.crew.remove(id, id_in_crew(bo, id)))
    _ = worlds.secretly_either(
      owner: lea,
      outsiders: [bo, signed_in("admin")],
      () => lea.post_call(Server.street_changes.add(id, market, bin(28))),
      () => lea.post_call(Server.street_changes.add(id, market, ChangeDetails {
        ..bin(3),
        label: "Sign",
      })),
    )
  })
}

test "an outsider's report is refused alike whether or not it repeats a saved haul" with scenarios {
  play(() => {
    Elmwood { id, lea, ann, bo, market, .. } = elmwood()
    lea.send(Server.crew.remove(id, id_in_crew(bo, id)))
    haul = pickup(market, dated("2027-02-01"), 20)
    _ = ann.send(Server.reports.add(id, haul))
    for outsider in [bo, joined("mal"), signed_in("admin")] {
      for sent in [
        haul,
        pickup(market, dated("2027-02-01"), 21),
        pickup(market, dated("2027-02-02"), 20),
      ] {
        for may_repeat in [false, true] {
          reply = outsider.post_call(Server.reports.add(id, sent, may_repeat: may_repeat))
          expect reply.status() == 404
          expect reply.body == "\{\"kind\":\"not_found\",\"message\":\"{not_in_crew}\"}"
        }
      }
    }

    expect lea.send(Server.crew.list(id)).total.pickups == 1
  })
}

// two_worlds can't test this, since it would hand the volunteer the link that the leader sees.
test "no reply to a volunteer has the current link" with scenarios {
  play(() => {
    Elmwood { id, lea, ann, market, .. } = littered_elmwood()
    joined_by = code_of(lea, id)
    _ = lea.send(Server.street_changes.add(id, market, bin(18)))
    lea.send(Server.crew.replace_link(id))
    report_id = ann.send(Server.reports.add(id, pickup(market, dated("2027-02-01"), 9)))
    replies = [
      ann.post_call(Server.neighborhoods.mine()),
      ann.post_call(Server.neighborhoods.one(id)),
      ann.post_call(Server.crew.list(id)),
      ann.post_call(Server.blocks.list(id)),
      ann.post_call(Server.litter.overview(id)),
      ann.post_call(Server.litter.record(id, market)),
      ann.post_call(Server.report_log.page(id, none, Query {})),
      ann.post_call(Server.reports.current(id, report_id)),
      ann.get("/downloads/{id}/reports.csv"),
      ann.post_call(Server.change_log.page(id, 1, 25)),
      ann.get("/downloads/{id}/street-changes.csv"),
      ann.post_call(Server.crew.welcome(id, joined_by)),
      ann.post_call(Server.crew.join(id, joined_by)),
      ann.post_call(Server.crew.replace_link(id)),
    ]
    expect replies.map(it => it.status())
      == [200, 200, 200, 200, 200, 200, 200, 200, 200, 200, 200, 404, 404, 403]
    code = code_of(lea, id)
    for reply in replies { expect not reply.contains(code) }
  })
}

// This sends generated requests, and fails if one panics or is only stopped by `State.rules`.
test "no request breaks a rule" (seed: request_search.Seed) with scenarios {
  set_time_limit(10m)
  request_search.run(play, seed, name => {
    leader = joined(name)
    (_, helper) = set_up_neighborhood(leader, name)
    Customer { people: [leader, helper] }
  })
}

// List what a lower role may use after `except`, so that a route that's added later is refused too.
const only_for_admins = """
  /_calls/people/* except /_calls/people/list /_calls/people/invite /_calls/people/withdraw
  /_calls/people/set_disabled
  """

// This is called for each of two users, on one server. If the test can't make an export work, it
// prints a line to add here, and a release waits for that.
fn set_up_users(name: Str) -> Customer {
  (user, signed_out, admin) = (joined(name), joined("old-{name}"), signed_in("admin"))
  expect signed_out.post("/_calls/sign_out", "").status() == 204
  ((clerk, _), (leaver, leaver_id)) =
    (invited("clerk-{name}", :staff), invited("left-{name}", :staff))
  (_, helper) = set_up_neighborhood(user, name)
  Customer {
    people: [user, helper],
    staff: [copy admin, copy clerk],  // They may see every user's data.
    staff_only: ["/_calls/people/*"],
    refused: [(signed_out, "/_calls/account/my_name"), (clerk, only_for_admins)],
    leavers: [(leaver, admin.new_call(Server.people.set_disabled(leaver_id, true)))],
  }
}

fn set_up_removal(name: Str) -> Customer {
  leader = joined(name)
  (id, helper) = set_up_neighborhood(leader, name)
  removal = leader.new_call(Server.crew.remove(id, id_in_crew(helper, id)))
  Customer { people: [leader], leavers: [(helper, removal)] }
}

// Returns the neighborhood's id and a volunteer. It sends each call that the test can't make up.
fn set_up_neighborhood(leader: TestClient, name: Str) -> (Text, TestClient) {
  id = leader.send(Server.neighborhoods.start(Settings { name: "{name} Hill", zone: "UTC" }))
  leader.send(Server.blocks.add(id, "{name} Street"))
  block = copy leader.send(Server.blocks.list(id))[0]
  noted = blocks.Details { ..block.details, note: "By {name}'s shop" }
  _ = leader.send(Server.blocks.update(id, block.id, Edit.of(block.details, noted)))
  leader.send(Server.blocks.set_retired(id, block.id, false))

  helper = volunteer(leader, id, "helper-{name}")
  leader.send(Server.crew.hand_over(id, id_in_crew(helper, id)))
  leader.send(Server.crew.leave(id))
  leader.send(Server.crew.join(id, code_of(helper, id)))
  helper.send(Server.crew.hand_over(id, id_in_crew(leader, id)))

  // The tests send these reports again, so they have no pieces, and are never taken for repeats.
  set_up_reports(helper, id, reports.Pickup {
    ..pickup(block.id, dated("2027-02-01"), 0),
    note: "{name}'s cups",
  })

  junk = pickup(block.id, dated("2027-01-01"), 9, :partial)
  _ = leader.send(Server.reports.add(id, junk, may_repeat: true))
  _ = leader.send(Server.reports.delete_all_by(id, id_in_crew(leader, id), 1))
  set_up_street_changes(leader, id, block.id, "{name}'s bin")

  // This block goes with its street change.
  leader.send(Server.blocks.add(id, "{name} Close"))
  closed = copy leader.send(Server.blocks.list(id))[1]
  _ = leader.send(Server.street_changes.add(id, closed.id, bin(5)))
  leader.send(Server.blocks.delete(id, Seen.of(closed)))

  leader.send(Server.blocks.add(id, "{name} St"))
  [kept, double] = leader.send(Server.blocks.list(id)) else panic("there are two blocks")
  _ = leader.send(Server.merging.preview(id, double.id, kept.id))
  leader.send(Server.merging.merge(id, Seen.of(double), Seen.of(kept)))
  (id, helper)
}

fn set_up_reports(author: TestClient, id: Str, first: reports.Pickup) {
  (kept_id, deleted_id) =
    (author.send(Server.reports.add(id, first)), author.send(Server.reports.add(id, first)))
  _ = author.send(Server.reports.update(id, kept_id, Edit.of(first, reports.Pickup {
    ..first,
    pieces: 3,
  })))

  _ = author.send(Server.reports.current(id, kept_id))
  author.send(Server.reports.delete(id, deleted_id, Seen.of(first)))
}

fn set_up_street_changes(leader: TestClient, id: Str, block_id: Str, label: state.ChangeLabel) {
  (kept, deleted) = (ChangeDetails { ..bin(20), label }, ChangeDetails { ..bin(10), label })
  kept_id = leader.send(Server.street_changes.add(id, block_id, kept))
  deleted_id = leader.send(Server.street_changes.add(id, block_id, deleted))
  moved = ChangeDetails { ..bin(21), label }
  _ = leader.send(Server.street_changes.update(id, block_id, kept_id, Edit.of(kept, moved)))
  leader.send(Server.street_changes.delete(id, block_id, deleted_id, Seen.of(deleted)))
}
