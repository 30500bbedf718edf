// The leader's form for merging a block into another.
import calls { Seen }
import text_search
import widgets/combobox
import widgets/dialog
import widgets/toasts
import ../../src/blocks { ListedBlock }
import ../../src/merging { Preview }
import ./layout { FormButtons, FormDialog }
import ./wording

pub view MergeForm(id: Text, double: ListedBlock, listed: List<ListedBlock>, on.close) {
  var search = ""
  live options = listed
    .filter(it => it.id != double.id and text_search.contains(it.details.name, @search))
    .map(it => combobox.Option { value: it.id, label: it.details.name })

  fn merge(kept_id: Text) {
    shown = await Server.merging.preview(id, double.id, kept_id)
    if not await confirm(shown) { return }

    // allow(unchecked-edit): no refresh changes `shown`, so it's what the confirmation named.
    await Server.merging.merge(id, Seen.of(shown.double), Seen.of(shown.kept))
    toasts.show(
      "Merged {shown.double.details.name} into {shown.kept.details.name}.",
      kind: :success,
    )
    await on.close()
  }

  <FormDialog title="Merge {double.details.name} into…" on.close={on.close()}>
    // allow(unchecked-edit): the form starts blank.
    <form on.submit={await merge(form)}>
      <div>
        <label>
          "Block to keep"
          <combobox.SearchableSelect
            name="kept_id"
            aria-label="Block to keep"
            placeholder="Type part of its name"
            style.width="100%"
            options={@options}
            no_options="No other block matches."
            not_an_option="Choose one of the neighborhood's other blocks."
            on.search={@search = value}
            required
            autofocus
          />
          <small>"It keeps its own name and note."</small>
        </label>
      </div>
      <FormButtons submit="Continue" on.cancel={on.close()}/>
    </form>
  </FormDialog>
}

fn confirm(shown: Preview) -> Bool {
  (double, kept) = (shown.double.details.name, shown.kept.details.name)
  reports = if shown.reports == 0 { "No reports" } else { wording.reports(shown.reports) }
  changes = match shown.street_changes {
    0 => "no street changes"
    count => count.with_noun("street change", "street changes")
  }

  await dialog.confirm(
    "Merge {double} into {kept}?",
    detail: "{reports} and {changes} will move to {kept}, and {double} will be deleted. This can't be undone.",
    accept: "Merge",
    decline: "Go back",
    is_destructive: true,
  )
}
