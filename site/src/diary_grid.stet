// The therapists' diaries side by side, drawn to scale against one clock.
import avatar { Avatar }
import icons { Icon }
import ../../share/clock { Minute, Span, time_text }
import ../../share/hours { nine_to_five }
import ../../src/board { Board, Column }
import ./booking_dialogs { BookingEditor, DayHoursEditor, NewBooking }
import ./diary_track { Track, pixels }

pub view DiaryGrid(board: Board) {
  live axis = axis_for(board.columns)

  <div class="diaries">
    <div class="axis" aria-hidden="true">
      <div class="track" style.height="{pixels(@axis.minutes())}px">
        for hour in @axis.start..=@axis.end by 60 {
          <span style.top="{pixels(hour - @axis.start)}px">{time_text(hour)}</span>
        }
      </div>
    </div>
    for column in board.columns key column.place {
      <DiaryColumn column={column} axis={@axis} board={board}/>
    }
  </div>
}

type OpenDialog = new_booking(start: Minute) | booking(id: Text) | hours

view DiaryColumn(column: Column, axis: Span, board: Board) {
  var open: OpenDialog? = none

  <div class="diary" role="group" aria-label="{column.therapist}'s diary">
    <ColumnHeader column={column} on.open={@open = value}/>
    if column.shows_other_hours {
      <div class="note flexible other-hours">
        <p>"A client is shown other hours than this day's."</p>
        <button
          class="link"
          aria-label="Save the day's hours for {column.therapist}"
          on.click={@open = :hours}
        >
          "Save the day's hours"
        </button>
      </div>
    }
    <Track
      column={column}
      axis={axis}
      board={board}
      on.book={@open = :new_booking(value)}
      on.open={@open = :booking(value)}
    />
  </div>
  match @open {
    some(:new_booking(start)) => <NewBooking
      column={column}
      start={start}
      currency={board.currency}
      on.close={@open = none}
    />
    some(:booking(id)) => {
      for booking in column.bookings if booking.id == id {
        <BookingEditor
          booking={booking}
          callers={copy column.callers.get(id)}
          therapist={column.therapist}
          currency={board.currency}
          on.close={@open = none}
        />
      }
    }
    some(:hours) => <DayHoursEditor column={column} on.close={@open = none}/>
    none => {}
  }
}

view ColumnHeader(column: Column, on.open: OpenDialog) {
  live hours_text = column.hours?.shift.text() else "Day off"

  <header>
    <Avatar name={column.therapist}/>
    <div>
      <h2>{column.therapist}</h2>
      if column.may_plan {
        <button
          class="link hours"
          aria-label="Change {column.therapist}'s hours, {@hours_text}"
          on.click={on.open(:hours)}
        >
          {@hours_text}
        </button>
      } else {
        <p class="hours">{@hours_text}</p>
      }
    </div>
    if column.may_plan and column.hours is some(hours) {
      <button
        class="icon small"
        data-tip="Book an appointment"
        aria-label="Book with {column.therapist}"
        on.click={on.open(:new_booking(column.free.first()?.start else hours.shift.start))}
      >
        <Icon name={icons.plus}/>
      </button>
    }
  </header>
}

// The whole hours that take in everyone's shift.
fn axis_for(columns: [Column]) -> Span {
  shifts = columns.filter_map(column => column.hours?.shift)
  start = shifts.map(shift => shift.start).min() else nine_to_five.shift.start
  end = shifts.map(shift => shift.end).max() else nine_to_five.shift.end
  Span { start: start / 60 * 60, end: end.ceil_div(60) * 60 }
}
