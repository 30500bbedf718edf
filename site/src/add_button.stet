// The button that opens the form for a new report or a new street change.
import icons { Icon }
import time { Date }
import ../../src/neighborhoods

// A press sets `today`, and the form is open while that's set. The day is fetched afresh, since the
// page may be a day old.
pub view AddButton(id: Text, label: Str, edit today: Date?, ...button) {
  <button on.click={@today = await Server.neighborhoods.today(id)} ...>
    <Icon name={icons.plus}/>
    {label}
  </button>
}
