// The fields for who an appointment is for, and what they're having.
import editing { Draft }
import text_search
import widgets/combobox { Combobox }
import ../../share/appointment { Details }
import ../../share/clock { length_text }
import ../../share/entries { Address, Length, Name }
import ../../share/money { Amount, Currency }
import ../../src/clients { KnownClient }
import ../../src/treatments { Treatment }
import ./layout { Field }

pub view DetailsFields(edit details: Draft<Details>, currency: Currency) {
  <ClientFields name={edit @details.client_name} email={edit @details.client_email}/>
  <TreatmentFields
    name={edit @details.treatment}
    minutes={edit @details.minutes}
    price={edit @details.price}
    currency={currency}
  />
}

pub view ClientFields(edit name: Draft<Name>, edit email: Draft<Address?>) {
  live known = Server.clients.matching(@name.text())

  fn fill_in(client: KnownClient) {
    editing.enter(edit @name, client.name)
    editing.enter(edit @email, client.email)
  }

  <div>
    <label>
      "Client"
      <Combobox
        text={@name.text()}
        options={@known else []}
        no_options=""
        form-part={edit @name}
        on.input={editing.enter(edit @name, value)}
        on.pick={fill_in(value)}
        autofocus
      >
        view row(client) {
          {client.name} <small class="muted end">{client.email}</small>
        }
      </Combobox>
    </label>
  </div>
  <div>
    <label>
      "Client's email"
      <input type="email" value={edit @email} autocomplete="off"/>
    </label>
    <small class="muted">"Optional. They sign in with it to see this and offer to move."</small>
  </div>
}

pub view TreatmentFields(
  edit name: Draft<Name>,
  edit minutes: Draft<Length>,
  edit price: Draft<Amount>,
  currency: Currency,
) {
  live on_sale = Server.treatments.list()
  live typed = @name.text()
  live options = (@on_sale else []).filter(it => text_search.contains(it.terms.name, @typed))

  fn fill_in(treatment: Treatment) {
    @name.set(treatment.terms.name)
    @minutes.set(treatment.terms.minutes)
    @price.set(treatment.terms.price)
  }

  <div>
    <label>
      "Treatment"
      <Combobox
        text={@typed}
        options={@options}
        no_options=""
        form-part={edit @name}
        on.input={editing.enter(edit @name, value)}
        on.pick={fill_in(value)}
      >
        view row(treatment) {
          {treatment.terms.name}
          <small class="muted end">
            "{length_text(treatment.terms.minutes)} · {currency.text(treatment.terms.price)}"
          </small>
        }
      </Combobox>
    </label>
  </div>
  <div class="field-row">
    <Field label="Minutes" inputmode="numeric" value={edit @minutes} required/>
    <Field label="Price ({currency.symbol})" inputmode="decimal" value={edit @price} required/>
  </div>
}
