// One therapist's day, drawn to scale.
import icons { Icon }
import ../../share/clock { Minute, Span, length_text, time_text }
import ../../src/board { Board, Column }
import ../../src/bookings { Booking }
import ../../src/suggestions { Suggestion }
import ./preview

// At this scale a quarter of an hour has room for one line of text.
pub fn pixels(minutes: Int) -> F64 { F64(minutes) * 1.5 }

pub view Track(column: Column, axis: Span, board: Board, on.book: Minute, on.open: Text) {
  live previewed = preview.suggestion_in(column, preview.pointed_at)

  <div class="track" style.height="{pixels(axis.minutes())}px">
    if column.hours is some(hours) {
      <Placed span={hours.shift} axis={axis} class="shift"/>
      if hours.break_time is some(taken) {
        <Placed span={taken} axis={axis} class="break">"Break"</Placed>
      }
    }
    for gap in column.free key gap.start {
      <Placed span={gap} axis={axis} class.faded={@previewed is not none}>
        <Gap gap={gap} column={column} on.click={on.book(gap.start)}/>
      </Placed>
    }
    for booking in column.bookings {
      <Placed
        span={booking.appointment.span()}
        axis={axis}
        class.faded={@previewed?.move.booking.id == booking.id}
      >
        <Block booking={booking} board={board} on.click={on.open(booking.id)}/>
      </Placed>
    }
    if @previewed is some(suggestion) { <Preview suggestion={suggestion} axis={axis}/> }
    if axis.start < board.elapsed < axis.end {
      <div class="now" style.top="{pixels(board.elapsed - axis.start)}px"></div>
    }
  </div>
}

view Placed(span: Span, axis: Span, children: view(), ...div) {
  <div
    class="placed"
    class.short={span.minutes() < 30}
    class.tiny={span.minutes() < 15}
    style.top="{pixels(span.start - axis.start)}px"
    style.height="{pixels(span.minutes())}px"
    ...
  >
    children()
  </div>
}

view Gap(gap: Span, column: Column, ...button) {
  live is_largest = column.largest == gap

  <button
    class="plain gap"
    class.largest={@is_largest}
    disabled={not column.may_plan}
    aria-label="Book with {column.therapist}, free {gap.text()}"
    ...
  >
    if @is_largest { <b>"Largest free stretch "</b> }
    if gap.minutes() >= 10 { <span>{length_text(gap.minutes())}</span> }
  </button>
}

view Block(booking: Booking, board: Board, ...button) {
  live appointment = booking.appointment
  live details = booking.appointment.details
  live is_flexible = not @appointment.on_offer(board.elapsed).is_empty()

  <button
    class="plain block"
    class.flexible={@is_flexible}
    aria-label="{@details.client_name}, {@appointment.span().text()}"
    ...
  >
    <div class="who">
      <b>"{time_text(@appointment.start)} {@details.client_name}"</b>
      <span>{@details.treatment}</span>
    </div>
    if @is_flexible {
      <span class="tag" data-tip="Would move for this much off">
        <Icon name={icons.arrow_up_down}/>{board.currency.text(@appointment.asked())}
      </span>
    } else if @appointment.is_moved_or_discounted() {
      <span class="tag moved" data-tip="Moved, for this much off">
        "−{board.currency.text(@appointment.discount)}"
      </span>
    }
  </button>
}

view Preview(suggestion: Suggestion, axis: Span) {
  live appointment = suggestion.move.booking.appointment
  live start = suggestion.move.start

  <Placed span={suggestion.stretch} axis={axis} class="preview">
    <div class="gap largest">
      <b>"Would be free "</b>
      <span>{length_text(suggestion.stretch.minutes())}</span>
    </div>
  </Placed>
  <Placed span={@appointment.span_from(@start)} axis={axis} class="preview">
    <div class="block flexible">
      <div class="who"><b>"{time_text(@start)} {@appointment.details.client_name}"</b></div>
    </div>
  </Placed>
}
