// Where a client picks the other times that they could manage, and names their discount.
import calls
import widgets/dialog
import ../../share/clock { Minute, time_text }
import ../../share/dates { date_text }
import ../../share/money { Amount, Currency }
import ../../src/visits { ListedVisit }
import ./layout { Field, SaveOrCancel }

table DayPart | label: Str {
  morning     | "Morning"
  afternoon   | "Afternoon"
  evening     | "Evening"
}

fn part_of(start: Minute) -> DayPart {
  if start < 12 * 60 { :morning } else if start < 17 * 60 { :afternoon } else { :evening }
}

pub view OfferDialog(listed: ListedVisit, currency: Currency, on.close) {
  live appointment = listed.visit.appointment
  live decision = calls.deciding_on(listed.visit)
  var picked = copy listed.on_offer
  var discount: Amount? = listed.visit.appointment.offer?.discount

  <dialog.Dialog class="offer-dialog" aria-label="Offer to move" on.close={on.close()}>
    <form
      on.submit={
        await Server.visits.offer(@decision.seen, form)
        on.close()
      }
    >
      <hgroup>
        <h2>"When else could you start?"</h2>
        <p>
          "You're booked for {time_text(@appointment.start)} on {date_text(listed.visit.place.date)}. The more times you pick, the better your chance."
        </p>
      </hgroup>
      <fieldset name="starts" class="stack">
        for part in DayPart.all {
          <PartOfDay
            part={part}
            choices={listed.choices.filter(start => part_of(start) == part)}
            picked={edit @picked}
          />
        }
      </fieldset>
      <Field
        label="Discount you'd want ({currency.symbol})"
        name="discount"
        inputmode="decimal"
        value={edit @discount}
        required
      />
      <p class="muted terms">
        if @discount is some(asked) and asked <= @appointment.to_pay() {
          <b>
            "If we move you, you pay {currency.text(@appointment.to_pay() - asked)} instead of {currency.text(@appointment.to_pay())}. "
          </b>
        }
        "We may move you to any time that you pick, with at least an hour's notice. You can withdraw until then."
      </p>
      <SaveOrCancel save="Post offer" on.cancel={on.close()}/>
    </form>
  </dialog.Dialog>
}

view PartOfDay(part: DayPart, choices: [Minute], edit picked: List<Minute>) {
  live has_all = choices.all(start => @picked.has(start))

  fn set_picked(starts: [Minute], is_picked: Bool) {
    @picked.retain(start => not starts.has(start))
    if is_picked { @picked.extend(starts) }
  }

  if choices.is_empty() { return }
  <div role="group" aria-label={part.label}>
    <div class="row part">
      <b>{part.label}</b>
      <button type="button" class="link end" on.click={set_picked(choices, not @has_all)}>
        "{if @has_all { "Clear" } else { "Any time in" }} the {part.name}"
      </button>
    </div>
    <div class="chips times">
      for start in choices {
        <label>
          <input
            type="checkbox"
            name="starts"
            value={start}
            checked={@picked.has(start)}
            on.change={set_picked([start], checked)}
          />
          {time_text(start)}
        </label>
      }
    </div>
  </div>
}
