// What an invitation link opens. A visitor first gets the sign-in form, at this same address.
import icons { Icon }
import router
import ../../src/crew
import ./layout { AccountLayout }

view JoinScreen(id: Text, code: Text) at "/join/{id}/{code}" in AccountLayout {
  live welcome = await Server.crew.welcome(id, code)

  <title>"Join {@welcome.neighborhood}"</title>
  <div class="empty">
    <Icon name={icons.users}/>
    <h1>{@welcome.neighborhood}</h1>
    if @welcome.has_joined {
      <p>"You're in this crew."</p>
      <a class="button primary" href="/n/{id}">"See the blocks"</a>
    } else {
      <p>
        "{@welcome.leader} invites you to the cleanup crew. The crew will see your name and the pickups that you report."
      </p>
      <button
        class="primary"
        on.click={
          await Server.crew.join(id, code)
          router.replace("/n/{id}")
        }
      >
        "Join the crew"
      </button>
    }
  </div>
}
