// Goes around the screens that are about one neighborhood.
import icons { Icon }
import router
import ../../src/account
import ../../src/neighborhoods
import ./layout { AccountMenu, Brand, Layout }

pub view NeighborhoodLayout(id: Text, children: view()) at "/n/{id}" in Layout {
  live name = await Server.account.my_name()
  live place = await Server.neighborhoods.one(id)
  live section: Text = router.segments().get(2) else "blocks"

  // Shows what the rest of the crew does meanwhile.
  task live { await Server.follow_changes() }

  // The estimates also move at midnight, when nobody has saved anything.
  task follow_the_date {
    loop {
      await sleep(10m)
      Server.refresh()
    }
  }

  <title>{@place.settings.name}</title>
  <div class="shell">
    <header>
      <Brand name={@place.settings.name}/>
      <nav>
        <a href="/n/{id}" aria-current={if @section == "blocks" { "page" }}>
          <Icon name={icons.map}/>
          "Blocks"
        </a>
        <a href="/n/{id}/reports" aria-current={if @section == "reports" { "page" }}>
          <Icon name={icons.clipboard_list}/>
          "Reports"
        </a>
        <a href="/n/{id}/changes" aria-current={if @section == "changes" { "page" }}>
          <Icon name={icons.signpost}/>
          "Changes"
        </a>
        <a href="/n/{id}/crew" aria-current={if @section == "crew" { "page" }}>
          <Icon name={icons.users}/>
          "Crew"
        </a>
        if @place.is_leader {
          <a href="/n/{id}/manage" aria-current={if @section == "manage" { "page" }}>
            <Icon name={icons.settings}/>
            "Manage"
          </a>
        }
      </nav>
      <AccountMenu name={@name}/>
    </header>
    children()
  </div>
}
