// The dialogs that open from a diary.
import calls
import editing { Draft }
import widgets/dialog
import ../../share/appointment { Appointment, Details }
import ../../share/clock { Minute, time_text }
import ../../share/dates { date_text }
import ../../share/history { Callers }
import ../../share/hours { nine_to_five }
import ../../share/money { Currency }
import ../../src/board { Column }
import ../../src/bookings { Booking }
import ./details_fields { DetailsFields }
import ./hours_fields { HoursFields }
import ./layout { Field, SaveOrCancel }
import ./move_history { MoveHistory }

pub view NewBooking(column: Column, start: Minute, currency: Currency, on.close) {
  var draft = Draft<Details>.blank()

  <dialog.Dialog aria-label="New appointment" on.close={on.close()}>
    <form
      edits={edit @draft}
      key={column.place}
      on.submit={
        await Server.bookings.add(column.place, form)
        on.close()
      }
    >
      <hgroup>
        <h2>"Book with {column.therapist}"</h2>
        <p>{date_text(column.place.date)}</p>
      </hgroup>
      <DetailsFields details={edit @draft} currency={currency}/>
      <Field label="Starts at" type="time" name="start" value={time_text(start)} required/>
      <SaveOrCancel save="Book" on.cancel={on.close()}/>
    </form>
  </dialog.Dialog>
}

pub view BookingEditor(
  booking: Booking,
  callers: Callers?,
  therapist: Str,
  currency: Currency,
  on.close,
) {
  live appointment = booking.appointment
  live decision = calls.deciding_on(booking)
  var draft = Draft.of(booking.appointment.details)

  action cancel() {
    skip if running

    question = "Cancel {@appointment.details.client_name}'s appointment?"
    if await dialog.confirm(
      question,
      accept: "Cancel it",
      decline: "Keep it",
      is_destructive: true,
    ) {
      await Server.bookings.cancel(@decision.seen)
    }
  }

  <dialog.Dialog aria-label="Appointment" on.close={on.close()}>
    <form
      edits={edit @draft}
      key={booking.id}
      on.submit={
        await Server.bookings.correct(booking.place, booking.id, form)
        on.close()
      }
    >
      <hgroup>
        <h2>"{@appointment.span().text()} with {therapist}"</h2>
        <p>"{date_text(booking.place.date)}. For another time, cancel it and book again."</p>
      </hgroup>
      <MoveNotes
        appointment={@appointment}
        callers={callers}
        currency={currency}
        on.end_offer={await Server.bookings.end_offer(@decision.seen)}
      />
      <DetailsFields details={edit @draft} currency={currency}/>
      <footer>
        <button class="primary">"Save"</button>
        <button type="button" on.click={on.close()}>"Close"</button>
        <button type="button" class="ghost danger end" on.click={cancel()}>
          "Cancel appointment"
        </button>
      </footer>
    </form>
  </dialog.Dialog>
}

view MoveNotes(appointment: Appointment, callers: Callers?, currency: Currency, on.end_offer) {
  if appointment.has_recorded_moves() {
    <div class="note free">
      <p>
        "First booked for {time_text(appointment.booked_start)}, and moved for {currency.text(appointment.discount)} off. They pay {currency.text(appointment.to_pay())}."
      </p>
      <MoveHistory history={appointment.history} currency={currency} callers={callers}/>
    </div>
  }
  if appointment.offer is some(offer) {
    <p class="note flexible">
      "Would move for {currency.text(offer.discount)} off, to {offer.starts.map(time_text).join(", ")}. Changing anything but the name ends this offer. "
      <button type="button" class="link" on.click={await on.end_offer()}>"End it now"</button>
    </p>
  }
}

pub view DayHoursEditor(column: Column, on.close) {
  var draft = Draft.of(column.hours)

  <dialog.Dialog aria-label="The day's hours" on.close={on.close()}>
    <form
      edits={edit @draft}
      key={column.place}
      on.submit={
        await Server.bookings.set_hours(column.place, form)
        on.close()
      }
    >
      <hgroup>
        <h2>"{column.therapist}'s hours"</h2>
        <p>"For {date_text(column.place.date)} only"</p>
      </hgroup>
      <label>
        <input
          type="checkbox"
          checked={edit @draft}
          on.change={if checked and @draft.value() is none { @draft.set(nine_to_five) }}
        />
        "Working"
      </label>
      if @draft.is_on() {
        <HoursFields shift={edit @draft.shift} break_time={edit @draft.break_time}/>
      }
      if column.shows_other_hours {
        <p class="muted">"Once you save, all of this day's clients choose from these hours."</p>
      }
      <SaveOrCancel on.cancel={on.close()}/>
    </form>
  </dialog.Dialog>
}
