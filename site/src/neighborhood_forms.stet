// The forms for a neighborhood's name and time zone.
import editing { Draft }
import locale
import router
import text_search
import widgets/combobox
import widgets/toasts
import ../../src/neighborhoods { Summary }
import ./layout { Field, FormButtons, FormDialog }

pub view StartDialog(on.close) {
  var zone = locale.zone_name() else "UTC"

  <FormDialog title="Start a neighborhood" on.close={on.close()}>
    <form
      on.submit={
        // allow(unchecked-edit): the form only suggests the device's time zone.
        id = await Server.neighborhoods.start(form)
        router.push("/n/{id}")
      }
    >
      <Field label="Neighborhood name" name="name" required autofocus autocomplete="off"/>
      <ZoneField name="zone" zone={@zone} on.change={@zone = value}/>
      <FormButtons submit="Start" on.cancel={on.close()}/>
    </form>
  </FormDialog>
}

pub view SettingsForm(place: Summary) {
  var draft = Draft.of(place.settings)

  <form
    edits={edit @draft}
    key={place.id}
    on.submit={
      await Server.neighborhoods.update(place.id, form)
      toasts.show("Saved the settings.", kind: :success)
    }
  >
    <Field label="Neighborhood name" value={edit @draft.name} required/>
    <ZoneField zone={@draft.zone.text()} on.change={@draft.zone.set(value)}/>
    <footer><button>"Save settings"</button></footer>
  </form>
}

view ZoneField(zone: Str, on.change: Text, ...input) {
  live zones = Server.neighborhoods.zones()
  live matches = (@zones else []).filter(name => text_search.contains(name, zone.replace(" ", "_")))

  <div>
    <label>
      "Time zone"
      <combobox.Combobox
        aria-label="Time zone"
        text={zone}
        options={@matches}
        on.input={on.change(value)}
        on.pick={on.change(value)}
        ...
      >
        view row(name) { {name} }
      </combobox.Combobox>
      <small>"This decides when a new day begins for the whole crew."</small>
    </label>
  </div>
}
