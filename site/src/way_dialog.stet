// Takes the caller's name, and books the way that the desk has picked.
import calls
import editing { Draft }
import time
import widgets/dialog
import widgets/toasts
import ../../share/appointment { Details }
import ../../share/clock { time_text }
import ../../share/dates { date_text }
import ../../share/money { Currency }
import ../../share/way { Way }
import ../../src/fitting { Group, Wish }
import ../../src/way_booking
import ./details_fields { ClientFields }
import ./layout { SaveOrCancel }
import ./way_card { WayDetails }
import ./way_tries { Tries, Typed }

// A way, just as it was shown when the desk picked it.
pub data Choice { wish: Wish, group: Group, way: Way }

// `on.close` is given what the fields hold.
pub view WayDialog(
  choice: Choice,
  currency: Currency,
  edit tries: Tries,
  on.close: Typed,
  on.show_board: time.Date,
) {
  var draft = Draft<Details>.blank().preset((edit new) => {
    editing.enter(edit new.client_name, @tries.kept.name)
    editing.enter(edit new.client_email, @tries.kept.email)
    new.treatment.set(choice.wish.treatment)
    new.minutes.set(choice.wish.minutes)
    new.price.set(choice.wish.price)
  })

  fn close() {
    on.close(Typed { name: @draft.client_name.text(), email: @draft.client_email.text() })
  }

  fn book(details: Details) {
    Choice { group, way, .. } = choice
    await Server.way_booking.book(group.place, way, details) catch e {
      match @tries.record(e, group.place.date) {
        :refused => return  // The dialog now gives the reason, and offers a fresh list.
        :in_doubt | :failed => fail e

        // This try's own message would read as if nobody had been booked.
        :held_back | :still_in_doubt => fail calls.refusal(:uncertain)
      }
    }

    toasts.show("{details.client_name} is booked for {time_text(way.span.start)}.", kind: :success)
    await on.show_board(group.place.date)
  }

  <dialog.Dialog aria-label="Book the caller" on.close={close()}>
    <form
      edits={edit @draft}
      key={choice.group.place}
      data-never-store=""
      on.submit={await book(form)}
    >
      <hgroup>
        <h2>"{choice.way.span.text()} with {choice.group.therapist}"</h2>
        <p>"{choice.wish.treatment} on {date_text(choice.group.place.date)}"</p>
      </hgroup>
      <WayDetails
        group={choice.group}
        way={choice.way}
        price={choice.wish.price}
        currency={currency}
      />
      <ClientFields name={edit @draft.client_name} email={edit @draft.client_email}/>
      if @tries.day_in_doubt is some(day) {
        <p class="alert warning" role="alert">
          "The caller may already be booked. Check before you turn them away or book them again."
        </p>
        <div>
          <button type="button" on.click={on.show_board(day)}>
            "Check the board for {date_text(day)}"
          </button>
        </div>
      }
      if @tries.refusal is some(reason) {
        <p class="alert warning" role="alert">"Nobody was moved or booked. {reason}"</p>
        <footer>
          <button type="button" class="primary" on.click={close()} autofocus>
            "See the fresh list"
          </button>
        </footer>
      } else if choice.way.moves is :no_move {
        <SaveOrCancel save="Book" on.cancel={close()}/>
      } else {
        <p class="muted">
          "We'll email whoever moves. Cancelling the caller later undoes no move."
        </p>
        <SaveOrCancel save="Move and book" on.cancel={close()}/>
      }
    </form>
  </dialog.Dialog>
}
