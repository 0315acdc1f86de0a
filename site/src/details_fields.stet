// The fields for who an appointment is for, and what they're having.
import editing { Draft }
import text_search
import widgets/combobox { Combobox }
import ../../share/appointment { Details }
import ../../share/clock { length_text }
import ../../share/money { Currency }
import ../../src/clients { KnownClient }
import ../../src/treatments { Treatment }
import ./layout { Field }

pub view DetailsFields(edit details: Draft<Details>, currency: Currency) {
  <ClientFields details={edit @details}/>
  <TreatmentField details={edit @details} currency={currency}/>
  <div class="field-row">
    <Field label="Minutes" inputmode="numeric" value={edit @details.minutes} required/>
    <Field
      label="Price ({currency.symbol})"
      inputmode="decimal"
      value={edit @details.price}
      required
    />
  </div>
}

view ClientFields(edit details: Draft<Details>) {
  live known = Server.clients.matching(@details.client_name.text())

  fn fill_in(client: KnownClient) {
    editing.enter(edit @details.client_name, client.name)
    editing.enter(edit @details.client_email, client.email)
  }

  <div>
    <label>
      "Client"
      <Combobox
        text={@details.client_name.text()}
        options={@known else []}
        no_options=""
        form-part={edit @details.client_name}
        on.input={editing.enter(edit @details.client_name, value)}
        on.pick={fill_in(value)}
        autofocus
      >
        view row(client) {
          {client.name} <small class="muted end">{client.email}</small>
        }
      </Combobox>
    </label>
  </div>
  <div>
    <label>
      "Client's email"
      <input type="email" value={edit @details.client_email} autocomplete="off"/>
    </label>
    <small class="muted">"Optional. They sign in with it to see this and offer to move."</small>
  </div>
}

view TreatmentField(edit details: Draft<Details>, currency: Currency) {
  live on_sale = Server.treatments.list()
  live typed = @details.treatment.text()
  live options = (@on_sale else []).filter(it => text_search.contains(it.terms.name, @typed))

  fn fill_in(treatment: Treatment) {
    @details.treatment.set(treatment.terms.name)
    @details.minutes.set(treatment.terms.minutes)
    @details.price.set(treatment.terms.price)
  }

  <div>
    <label>
      "Treatment"
      <Combobox
        text={@typed}
        options={@options}
        no_options=""
        form-part={edit @details.treatment}
        on.input={editing.enter(edit @details.treatment, value)}
        on.pick={fill_in(value)}
      >
        view row(treatment) {
          {treatment.terms.name}
          <small class="muted end">
            "{length_text(treatment.terms.minutes)} · {currency.text(treatment.terms.price)}"
          </small>
        }
      </Combobox>
    </label>
  </div>
}
