// The first screen lists someone's neighborhoods, and lets them start another.
import icons { Icon }
import ../../src/neighborhoods { Summary }
import ./layout { AccountLayout }
import ./neighborhood_forms { StartDialog }

view HomeScreen() at "/" in AccountLayout {
  live mine = await Server.neighborhoods.mine()
  var is_starting = false

  <header>
    <h1>"Your neighborhoods"</h1>
    <button class.primary={@mine.is_empty()} on.click={@is_starting = true}>
      <Icon name={icons.plus}/>
      "Start a neighborhood"
    </button>
  </header>
  if @mine.is_empty() {
    <div class="empty">
      <Icon name={icons.map}/>
      <h2>"You aren't in a crew yet"</h2>
      <p>"To volunteer, ask your cleanup leader for their invitation link."</p>
      <p>"To lead, start a neighborhood and list its blocks."</p>
    </div>
  }
  <div class="stack">
    for place in @mine { <NeighborhoodCard place={place}/> }
  </div>
  if @is_starting { <StartDialog on.close={@is_starting = false}/> }
}

view NeighborhoodCard(place: Summary) {
  live leader: Text = if place.is_leader { "you" } else { place.leader }

  <a class="card neighborhood" href="/n/{place.id}" aria-label={place.settings.name}>
    <div>
      <h2>{place.settings.name}</h2>
      <p class="muted">"Led by {@leader} · {place.crew_size.with_noun("person", "people")}"</p>
    </div>
    <Icon name={icons.chevron_right}/>
  </a>
}
