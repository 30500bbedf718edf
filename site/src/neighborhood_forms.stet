// The forms for a neighborhood's name and time zone.
import locale
import router
import text_search
import widgets/combobox
import ../../src/neighborhoods
import ./layout { Field, FormButtons, FormDialog }

pub view StartDialog(on.close) {
  var zone = locale.zone_name() else "UTC"

  <FormDialog title="Start a neighborhood" on.close={on.close()}>
    <form
      on.submit={
        // allow(unchecked-edit): the form only suggests the device's time zone.
        id = await Server.neighborhoods.start(form)
        router.push("/n/{id}")
      }
    >
      <Field label="Neighborhood name" name="name" required autofocus autocomplete="off"/>
      <ZoneField zone={@zone} on.change={@zone = value}/>
      <FormButtons submit="Start" on.cancel={on.close()}/>
    </form>
  </FormDialog>
}

view ZoneField(zone: Str, on.change: Text) {
  live zones = Server.neighborhoods.zones()
  live matches = (@zones else []).filter(name => text_search.contains(name, zone.replace(" ", "_")))

  <div>
    <label>
      "Time zone"
      <combobox.Combobox
        name="zone"
        aria-label="Time zone"
        text={zone}
        options={@matches}
        on.input={on.change(value)}
        on.pick={on.change(value)}
      >
        view row(name) { {name} }
      </combobox.Combobox>
      <small>"This decides when a new day begins for the whole crew."</small>
    </label>
  </div>
}
