// The studio's treatments, with the dialogs that add and edit one.
import calls
import editing { Draft }
import extra/data_table
import widgets/dialog
import ../../share/clock { length_text }
import ../../share/money { Currency }
import ../../src/treatments { Terms, Treatment }
import ./layout { Field, SaveOrCancel }

pub view PriceList(treatments: List<Treatment>, currency: Currency) {
  live columns = [
    data_table.column("terms.name", "Treatment"),
    data_table.column("terms.minutes", "Length"),
    data_table.column("terms.price", "Price"),
    data_table.actions_column("Actions", width: 170),
  ]
  live table = data_table.table(treatments, it => it.id, @columns, is_paged: false)
  var is_adding = false
  var editing_id: Text? = none

  <header>
    <hgroup>
      <h2>"Treatments"</h2>
      <p>"They speed up booking, and show what a move would make room for."</p>
    </hgroup>
    <button on.click={@is_adding = true}>"Add a treatment"</button>
  </header>
  <data_table.Table table={@table} label="Treatments" empty="There are no treatments yet.">
    view cell(treatment, field) {
      match field {
        "terms.name" => "{treatment.terms.name}"
        "terms.minutes" => "{length_text(treatment.terms.minutes)}"
        "terms.price" => "{currency.text(treatment.terms.price)}"
        else => <RowButtons treatment={treatment} on.edit={@editing_id = treatment.id}/>
      }
    }
  </data_table.Table>
  if @is_adding {
    <NewTreatment currency={currency} on.close={@is_adding = false}/>
  }
  for treatment in treatments if treatment.id == @editing_id {
    <TreatmentEditor treatment={treatment} currency={currency} on.close={@editing_id = none}/>
  }
}

view RowButtons(treatment: Treatment, on.edit) {
  live name = treatment.terms.name
  live decision = calls.deciding_on(treatment)

  <button class="ghost small" aria-label="Edit {@name}" on.click={on.edit()}>"Edit"</button>
  <button
    class="ghost small"
    aria-label="Remove {@name}"
    on.click={
      if await dialog.confirm("Remove {@name}?", accept: "Remove", is_destructive: true) {
        await Server.treatments.remove(@decision.seen)
      }
    }
  >
    "Remove"
  </button>
}

view NewTreatment(currency: Currency, on.close) {
  var draft = Draft<Terms>.blank()

  <dialog.Dialog aria-label="New treatment" on.close={on.close()}>
    <form
      edits={edit @draft}
      key="new"
      on.submit={
        await Server.treatments.add(form)
        on.close()
      }
    >
      <h2>"New treatment"</h2>
      <TermsFields terms={edit @draft} currency={currency}/>
      <SaveOrCancel on.cancel={on.close()}/>
    </form>
  </dialog.Dialog>
}

view TreatmentEditor(treatment: Treatment, currency: Currency, on.close) {
  var draft = Draft.of(treatment.terms)

  <dialog.Dialog aria-label="Edit a treatment" on.close={on.close()}>
    <form
      edits={edit @draft}
      key={treatment.id}
      on.submit={
        await Server.treatments.update(treatment.id, form)
        on.close()
      }
    >
      <h2>"Edit {treatment.terms.name}"</h2>
      <TermsFields terms={edit @draft} currency={currency}/>
      <p class="muted">"Appointments that are already booked keep their length and price."</p>
      <SaveOrCancel on.cancel={on.close()}/>
    </form>
  </dialog.Dialog>
}

view TermsFields(edit terms: Draft<Terms>, currency: Currency) {
  <Field label="Name" value={edit @terms.name} required autocomplete="off"/>
  <div class="field-row">
    <Field label="Minutes" inputmode="numeric" value={edit @terms.minutes} required/>
    <Field
      label="Price ({currency.symbol})"
      inputmode="decimal"
      value={edit @terms.price}
      required
    />
  </div>
}
