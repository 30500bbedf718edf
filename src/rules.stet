// The rules for each kind of row, which `State.rules` and `State.invariants` apply to every change.
// `keeps_rule` tests one as a change is saved, and `proved require` has `stet prove` show that no
// mutation can break it.
part of state

// ## People's names

fn keep_name_rules(before: State, after: State, edit tx: Tx) {
  only_own_name =
    after.names.all_changes(before.names, (member_id, _, _) => member_id == tx.user_id)
  tx.guard_rule(
    "only staff can set someone else's name",
    only_own_name or tx.role >= Role.staff.rank(),
  )
}

// ## Neighborhoods, their links and their crews

fn keep_crew_rules(before: State, after: State, edit tx: Tx) {
  State { neighborhoods, invitations, crew, blocks, .. } = after

  changed_by_leader =
    neighborhoods.all_old_rows(before.neighborhoods, place => place.leader_id == tx.user_id)
  kept_neighborhoods = tx.keeps_rule("only the leader changes a neighborhood", changed_by_leader)
  proved require kept_neighborhoods

  link_set_by_leader = invitations.all_changes(before.invitations, (id, _, _) => {
    before.is_leader(id, tx.user_id) or after.is_leader(id, tx.user_id)
  })

  kept_invitations = tx.keeps_rule("only the leader replaces the invitation", link_set_by_leader)
  proved require kept_invitations

  by_self_or_leader = crew.all_changes(before.crew, (ids, _, membership) => {
    ids.1 == tx.user_id or (membership is none and before.is_leader(ids.0, tx.user_id))
  })

  kept_crew =
    tx.keeps_rule("people join by themselves, and only the leader removes them", by_self_or_leader)
  proved require kept_crew

  joined_by_current_link = crew.all_changes(before.crew, (ids, old_row, new_row) => {
    (none, some(membership)) = (old_row, new_row) else return true
    if not before.neighborhoods.has(ids.0) { return after.is_leader(ids.0, ids.1) }
    invitation = before.invitations.get(ids.0)
    opened(ids.0, membership.shown_code) is some(code) and opened(ids.0, invitation)?.code == code
  })

  kept_joining =
    tx.keeps_rule("only the current link lets someone join a crew", joined_by_current_link)
  proved require kept_joining

  removal_replaces_link = crew.all_changes(before.crew, (ids, _, membership) => {
    if membership is not none or ids.1 == tx.user_id { return true }
    invitations.get(ids.0) != before.invitations.get(ids.0)
  })

  kept_removals = tx.keeps_rule("a removal replaces the link", removal_replaces_link)
  proved require kept_removals

  // Otherwise, whoever started one with the same id would be let in to what was left.
  deleted_only_if_empty = neighborhoods.all_changes(before.neighborhoods, (id, _, place) => {
    place is not none
      or (before.blocks.count_under(id) == 0
        and before.crew.count_under(id) <= 1
        and blocks.count_under(id) == 0
        and crew.count_under(id) == 0
        and not invitations.has(id))
  })

  kept_deletions = tx.keeps_rule(
    "only an empty neighborhood is deleted, and nothing of it stays",
    deleted_only_if_empty,
  )
  proved require kept_deletions
}

fn keep_crew_invariants(before: State, after: State, edit checks: Checks) {
  State { neighborhoods, crew, .. } = after

  leader_is_in_crew = neighborhoods.all_changes(before.neighborhoods, (id, _, saved) => {
    place = saved else return true
    crew.has((id, place.leader_id))
  })

  leader_stays = crew.all_changes(before.crew, (ids, _, membership) => {
    membership is not none or not after.is_leader(ids.0, ids.1)
  })

  kept_leader = checks.keeps_rule("the leader is in the crew", leader_is_in_crew and leader_stays)
  proved require kept_leader
}

// ## Blocks

fn keep_block_rules(before: State, after: State, edit tx: Tx) {
  changed_by_leader =
    after.blocks.all_changes(before.blocks, (ids, _, _) => before.is_leader(ids.0, tx.user_id))
  kept_blocks = tx.keeps_rule("only the leader changes the blocks", changed_by_leader)
  proved require kept_blocks

  // This only looks at a name that's given, so a block keeps whichever it was saved with.
  new_names_are_free = after.blocks.all_changes(before.blocks, (ids, old_row, new_row) => {
    block = new_row else return true
    old_row?.name == block.name
      or (not block_names.is_blank(block.name) and after.count_named(ids.0, block.name) <= 1)
  })

  kept_names = tx.keeps_rule("no block is given a blank name, or another's", new_names_are_free)
  proved require kept_names
}

// ## Reports

fn keep_report_rules(before: State, after: State, edit tx: Tx) {
  State { neighborhoods, blocks, reports, .. } = after

  by_author_or_leader = reports.all_changes(before.reports, (ids, old_row, _) => {
    before.crew.has((ids.0, tx.user_id))
      and (old_row is none
        or opened(ids.0, old_row)?.author_id == tx.user_id
        or before.is_leader(ids.0, tx.user_id))
  })

  kept_reports = tx.keeps_rule(
    "only the crew reports, and only the author or the leader changes a report",
    by_author_or_leader,
  )
  proved require kept_reports

  names_its_author = reports.all_changes(before.reports, (ids, old_row, new_row) => {
    if new_row is none { return true }
    if old_row is none { return opened(ids.0, new_row)?.author_id == tx.user_id }
    opened(ids.0, new_row)?.author_id == opened(ids.0, old_row)?.author_id
  })

  kept_authors = tx.keeps_rule("a report is always in its author's name", names_its_author)
  proved require kept_authors

  names_its_editor = reports.all_changes(before.reports, (ids, _, new_row) => {
    new_row is none or opened(ids.0, new_row)?.changed_by == tx.user_id
  })

  kept_editors = tx.keeps_rule("a report names whoever saved it last", names_its_editor)
  proved require kept_editors

  none_added_if_retired = reports.all_changes(before.reports, (ids, old_row, new_row) => {
    if new_row is none { return true }
    block_id = opened(ids.0, new_row)?.block_id else return false
    if opened(ids.0, old_row)?.block_id == block_id { return true }
    blocks.get((ids.0, block_id))?.is_retired != true
  })

  kept_retirements = tx.keeps_rule("a retired block takes no new reports", none_added_if_retired)
  proved require kept_retirements

  day_has_come = reports.all_changes(before.reports, (ids, _, new_row) => {
    if new_row is none { return true }
    opened(ids.0, new_row) is some(report)
      and neighborhoods.get(ids.0) is some(place)
      and report.date <= place.date_at(tx.now)
  })

  kept_dates = tx.keeps_rule("nobody reports a day that hasn't come", day_has_come)
  proved require kept_dates
}

fn keep_report_invariants(before: State, after: State, edit checks: Checks) {
  State { blocks, reports, .. } = after

  is_on_a_block = reports.all_changes(before.reports, (ids, _, new_row) => {
    if new_row is none { return true }
    opened(ids.0, new_row) is some(report) and blocks.has((ids.0, report.block_id))
  })

  its_block_stays = blocks.all_changes(before.blocks, (ids, _, block) => {
    block is not none or reports.count_by(it => it.block, ids) == 0
  })

  kept_references =
    checks.keeps_rule("a report's block is in its neighborhood", is_on_a_block and its_block_stays)
  proved require kept_references
}

// ## Street changes

fn keep_street_change_rules(before: State, after: State, edit tx: Tx) {
  State { neighborhoods, blocks, street_changes, .. } = after

  changed_by_leader = street_changes.all_changes(before.street_changes, (ids, _, _) => {
    before.is_leader(ids.0, tx.user_id)
  })

  kept_street_changes =
    tx.keeps_rule("only the leader adds, corrects or deletes a street change", changed_by_leader)
  proved require kept_street_changes

  new_days_have_come = street_changes.all_changes(
    before.street_changes,
    (ids, old_row, new_row) => {
      earlier = changes_in(ids.0, old_row)
      changes_in(ids.0, new_row).all(change => {
        earlier.has(change)
          or (neighborhoods.get(ids.0) is some(place) and change.date <= place.date_at(tx.now))
      })
    },
  )

  kept_dates = tx.keeps_rule("no street change is given a day that hasn't come", new_days_have_come)
  proved require kept_dates

  none_added_if_retired = street_changes.all_changes(
    before.street_changes,
    (ids, old_row, new_row) => {
      if blocks.get(ids)?.is_retired != true { return true }
      earlier = changes_in(ids.0, old_row)
      changes_in(ids.0, new_row).all(change => earlier.any(it => it.id == change.id))
    },
  )

  kept_retirements =
    tx.keeps_rule("a retired block takes no new street changes", none_added_if_retired)
  proved require kept_retirements
}

fn keep_street_change_invariants(before: State, after: State, edit checks: Checks) {
  State { blocks, street_changes, .. } = after

  is_on_a_block = street_changes.all_changes(before.street_changes, (ids, old_row, _) => {
    old_row is not none or blocks.has(ids)
  })

  goes_with_its_block = blocks.all_changes(before.blocks, (ids, _, block) => {
    block is not none or not street_changes.has(ids)
  })

  kept_references = checks.keeps_rule(
    "a street change is on a block, and goes with it",
    is_on_a_block and goes_with_its_block,
  )
  proved require kept_references
}

// ## Limits

// These only look at what a change adds, so whatever is already over a limit can be kept, corrected
// and deleted.
fn keep_limits(before: State, after: State, edit tx: Tx) {
  State { neighborhoods, blocks, reports, street_changes, .. } = after

  author_has_room = reports.all_changes(before.reports, (ids, old_row, new_row) => {
    if old_row is not none or new_row is none { return true }
    opened(ids.0, new_row) is some(report)
      and reports.count_by(it => it.author, report.author_id) <= limits.reports_per_account
  })

  leader_has_room = neighborhoods.all_new_values(
    before.neighborhoods,
    place => place.leader_id,
    id => neighborhoods.count_by(it => it.leader, id) <= limits.neighborhoods_per_leader,
  )

  kept_account_limits =
    tx.keeps_rule("no account is taken past a limit", author_has_room and leader_has_room)
  proved require kept_account_limits

  reports_fit = reports.all_changes(before.reports, (ids, old_row, _) => {
    old_row is not none or reports.count_under(ids.0) <= limits.reports_per_neighborhood
  })

  blocks_fit = blocks.all_changes(before.blocks, (ids, old_row, _) => {
    old_row is not none or blocks.count_under(ids.0) <= limits.blocks_per_neighborhood
  })

  kept_neighborhood_limits =
    tx.keeps_rule("no neighborhood is taken past a limit", reports_fit and blocks_fit)
  proved require kept_neighborhood_limits

  changes_fit = street_changes.all_changes(before.street_changes, (ids, old_row, new_row) => {
    count = changes_in(ids.0, new_row).size
    count <= limits.street_changes_per_block or count <= changes_in(ids.0, old_row).size
  })

  kept_block_limits = tx.keeps_rule("no block is taken past its limit", changes_fit)
  proved require kept_block_limits
}

// ## Looking inside private rows

// Returns none if there's no row, or it belongs to another neighborhood. The claim in main.stet
// stops the build if anything but `State.rules` and `State.invariants` comes to call this.
fn opened<T>(neighborhood_id: Str, row: Private<T>?) -> read T? {
  from row

  stored = try row
  stored.read(private_rows.read_as(neighborhood_id))
}

fn changes_in(neighborhood_id: Str, row: Private<StreetChanges>?) -> StreetChanges {
  opened(neighborhood_id, row) else []
}
