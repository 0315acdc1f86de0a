// Takes the caller's name, and books the way that the desk has picked.
import calls
import editing { Draft }
import time
import widgets/dialog
import widgets/toasts
import ../../share/appointment { Details }
import ../../share/clock { time_text }
import ../../share/dates { date_text }
import ../../share/entries { Address, Name }
import ../../share/money { Currency }
import ../../share/way { Way }
import ../../src/fitting { Group, Wish }
import ../../src/way_booking
import ./details_fields { ClientFields }
import ./layout { SaveOrCancel }
import ./way_card { WayDetails }

// A way, just as it was shown when the desk picked it.
pub data Choice { wish: Wish, group: Group, way: Way }

// What the desk has typed of the caller.
pub data Typed { name: Text = "", email: Text = "" }

data Caller { client_name: Name, client_email: Address? = none }

// The fields start with `kept`. `on.close` is given what they hold, but only if the way was
// refused. `day_in_doubt` is that of a try which may have been saved. No later refusal shows that
// it wasn't, since that try may be what's in the way.
pub view WayDialog(
  choice: Choice,
  currency: Currency,
  kept: Typed,
  edit day_in_doubt: time.Date?,
  on.close: Typed?,
  on.show_board: time.Date,
) {
  var draft = Draft<Caller>.blank().preset((edit new) => {
    editing.enter(edit new.client_name, kept.name)
    editing.enter(edit new.client_email, kept.email)
  })

  var refusal: Text? = none

  fn close() {
    typed = Typed { name: @draft.client_name.text(), email: @draft.client_email.text() }
    on.close(if @refusal is not none { typed } else { none })
  }

  fn book(caller: Caller) {
    Choice { wish, group, way } = choice
    Caller { client_name, client_email } = caller
    Wish { treatment, minutes, price, .. } = wish
    details = Details { client_name, client_email, treatment, minutes, price }
    await Server.way_booking.book(group.place, way, details) catch e {
      // A refusal with no status is the page's own, and means that an earlier try is in doubt.
      is_refused = e.kind is :invalid | :not_found
      if e.kind is :uncertain | :failed or (is_refused and e.status is none) {
        @day_in_doubt = group.place.date
      }

      if @day_in_doubt is not none and (is_refused or e.kind is :unreachable) {
        fail calls.refusal(:uncertain)
      }

      if not is_refused { fail e }
      @refusal = e.message
      return
    }

    toasts.show("{client_name} is booked for {time_text(way.span.start)}.", kind: :success)
    await on.show_board(group.place.date)
  }

  <dialog.Dialog aria-label="Book the caller" on.close={close()}>
    <form
      edits={edit @draft}
      key={choice.group.place}
      data-never-store=""
      on.submit={await book(form)}
    >
      <hgroup>
        <h2>"{choice.way.span.text()} with {choice.group.therapist}"</h2>
        <p>"{choice.wish.treatment} on {date_text(choice.group.place.date)}"</p>
      </hgroup>
      <WayDetails
        group={choice.group}
        way={choice.way}
        price={choice.wish.price}
        currency={currency}
      />
      <ClientFields name={edit @draft.client_name} email={edit @draft.client_email}/>
      if @day_in_doubt is some(day) {
        <p class="alert warning" role="alert">
          "The caller may already be booked. Check before you turn them away or book them again."
        </p>
        <div>
          <button type="button" on.click={on.show_board(day)}>
            "Check the board for {date_text(day)}"
          </button>
        </div>
      }
      if @refusal is some(reason) {
        <p class="alert warning" role="alert">"Nobody was moved or booked. {reason}"</p>
        <footer>
          <button type="button" class="primary" on.click={close()} autofocus>
            "See the fresh list"
          </button>
        </footer>
      } else if choice.way.moves is :no_move {
        <SaveOrCancel save="Book" on.cancel={close()}/>
      } else {
        <p class="muted">
          "We'll email whoever moves. Cancelling the caller later undoes no move."
        </p>
        <SaveOrCancel save="Move and book" on.cancel={close()}/>
      }
    </form>
  </dialog.Dialog>
}
