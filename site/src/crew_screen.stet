// Who is in the crew. The leader invites and removes people here, or deletes all of someone's
// reports. A volunteer can leave.
import avatar { Avatar }
import browser { window }
import icons { Icon }
import router
import widgets/dialog
import widgets/menus
import widgets/toasts
import ../../src/crew { Tally, Volunteer }
import ../../src/reports
import ./neighborhood_layout { NeighborhoodLayout }
import ./wording

view CrewScreen(id: Text) at "/n/{id}/crew" in NeighborhoodLayout {
  live roster = await Server.crew.list(id)
  live am_leader = @roster.people.any(person => person.is_me and person.is_leader)

  <main class="flow narrow">
    <header>
      <hgroup>
        <h1>"Crew"</h1>
        <p>{describe(@roster.total)}</p>
      </hgroup>
      if not @am_leader {
        <button on.click={await leave(id)}>"Leave the crew"</button>
      }
    </header>
    if @roster.invitation_code is some(code) { <InvitationCard id={id} code={code}/> }
    <ul class="list">
      for person in @roster.people {
        <PersonRow id={id} person={person} is_in_crew am_leader={@am_leader}/>
      }
    </ul>
    if @am_leader and not @roster.former.is_empty() {
      <section>
        <h2>"No longer in the crew"</h2>
        <ul class="list">
          for person in @roster.former {
            <PersonRow id={id} person={person} is_in_crew={false} am_leader/>
          }
        </ul>
      </section>
    }
  </main>
}

view PersonRow(id: Text, person: Volunteer, is_in_crew: Bool, am_leader: Bool) {
  live is_volunteer = is_in_crew and not person.is_leader
  live has_reports = person.tally.pickups > 0

  <li>
    <Avatar name={person.name}/>
    <div class="person">
      {person.name}
      if person.is_me { " (you)" }
      if person.is_leader { " " <span class="badge primary">"Leader"</span> }
      <small>{describe(person.tally)}</small>
    </div>
    if am_leader and (@is_volunteer or @has_reports) {
      <menus.Menu class="ghost icon" aria-label="Options for {person.name}">
        view label() { <Icon name={icons.ellipsis}/> }
        if @is_volunteer {
          <menus.MenuItem on.click={await hand_over(id, person)}>
            "Hand over the lead"
          </menus.MenuItem>
          <menus.MenuItem on.click={await remove(id, person)}>
            "Remove from the crew"
          </menus.MenuItem>
        }
        if @has_reports {
          <menus.MenuItem on.click={await delete_reports(id, person)}>
            "Delete all {if person.is_me { "your" } else { "their" }} reports"
          </menus.MenuItem>
        }
      </menus.Menu>
    }
  </li>
}

view InvitationCard(id: Text, code: Text) {
  var origin = ""
  live link = "{@origin}/join/{id}/{code}"

  // The server draws this view too, and has no window.
  task read_origin { @origin = window.origin }

  <div class="card stack">
    <h2>"Invite volunteers"</h2>
    <p class="muted">
      "Anyone who has this link can join the crew, see its reports and add their own."
    </p>
    <input aria-label="Invitation link" readonly value={@link} data-never-store=""/>
    <div class="row">
      <button class="primary" on.click={await copy_link(@link)}>
        <Icon name={icons.link}/>
        "Copy link"
      </button>
      <button class="ghost" on.click={await replace_link(id)}>"Replace link"</button>
    </div>
  </div>
}

fn describe(tally: Tally) -> Text {
  if tally.pickups == 0 { return "No pickups yet" }
  "{wording.pieces(tally.pieces)} in {tally.pickups.with_noun("pickup", "pickups")}"
}

fn copy_link(link: Text) {
  if await Clipboard.write(link) {
    toasts.show("Copied the link.", kind: :success)
  } else {
    toasts.show("The link couldn't be copied. Select it and copy it yourself.", kind: :error)
  }
}

fn replace_link(id: Text) {
  detail = "The old link will stop working. People who have already joined stay in the crew."
  if await dialog.confirm("Replace the invitation link?", detail: detail, accept: "Replace") {
    await Server.crew.replace_link(id)
  }
}

fn hand_over(id: Text, person: Volunteer) {
  detail = "You'll become a volunteer, and only they can hand the lead back."
  if await dialog.confirm("Make {person.name} the leader?", detail: detail, accept: "Hand over") {
    await Server.crew.hand_over(id, person.id)
  }
}

fn remove(id: Text, person: Volunteer) {
  detail = "Their reports stay. The invitation link is replaced, so that they can't use it again."
  if await dialog.confirm(
    "Remove {person.name}?",
    detail: detail,
    accept: "Remove",
    is_destructive: true,
  ) {
    await Server.crew.remove(id, person.id)
  }
}

// Asks again for as long as the count turns out to have changed.
fn delete_reports(id: Text, person: Volunteer) {
  var count = person.tally.pickups, warning = ""
  while count > 0 {
    is_confirmed = await dialog.confirm(
      "Delete {person.name}'s {wording.reports(count)}?",
      detail: "{warning}The rates here will be worked out without them. This can't be undone.",
      accept: "Delete",
      is_destructive: true,
    )
    if not is_confirmed { return }
    match await Server.reports.delete_all_by(id, person.id, count) {
      :done => return toasts.show("Deleted {wording.reports(count)}.", kind: :success)
      :count_changed(now) =>
        (count, warning) = (now, "The count has changed, so nothing was deleted. ")
    }
  }

  toasts.show("{person.name} no longer has any reports here.")
}

fn leave(id: Text) {
  detail = "Your reports stay, and you'll need an invitation link to come back."
  if await dialog.confirm(
    "Leave this crew?",
    detail: detail,
    accept: "Leave",
    is_destructive: true,
  ) {
    await Server.crew.leave(id)
    router.replace("/")
  }
}
