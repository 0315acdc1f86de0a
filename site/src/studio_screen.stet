// What the desk sets up before it takes bookings.
import editing { Draft }
import widgets/toasts
import ../../share/money { Currency }
import ../../src/account
import ../../src/preferences { Preferences }
import ../../src/therapists
import ../../src/treatments
import ./layout { Field, Shell }
import ./price_list { PriceList }
import ./therapist_list { TherapistList }

view StudioScreen() at "/studio" in Shell {
  live me = await Server.account.me()
  live settings = await Server.preferences.get()
  live everyone = await Server.therapists.list()
  live on_sale = await Server.treatments.list()

  <title>"Studio"</title>
  <h1>{@settings.name}</h1>
  <section><TherapistList everyone={@everyone}/></section>
  <section><PriceList treatments={@on_sale} currency={@settings.currency}/></section>
  if @me.is_manager {
    <section>
      <h2>"Settings"</h2>
      <SettingsForm settings={@settings}/>
    </section>
  }
}

view SettingsForm(settings: Preferences) {
  live zones = Server.preferences.zones()
  var draft = Draft.of(settings)

  <form
    class="form-card"
    edits={edit @draft}
    key="settings"
    on.submit={
      await Server.preferences.update(form)
      toasts.show("The settings are saved.", kind: :success)
    }
  >
    <Field label="Studio's name" value={edit @draft.name} required/>
    <label>
      "Currency"
      <select value={edit @draft.currency}>
        for currency in Currency.all {
          <option value={currency}>"{currency.label} ({currency.symbol})"</option>
        }
      </select>
    </label>
    <label>
      "Time zone"
      <select value={edit @draft.zone}>
        for zone in @zones else [settings.zone] { <option value={zone}>{zone}</option> }
      </select>
    </label>
    <p class="muted">"Set these before you book. Saved amounts and times aren't converted."</p>
    <footer><button class="primary">"Save settings"</button></footer>
  </form>
}
