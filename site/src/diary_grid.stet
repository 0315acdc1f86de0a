// The therapists' diaries side by side, drawn to scale against one clock.
import avatar { Avatar }
import ../../share/clock { Span, length_text, time_text }
import ../../share/hours { nine_to_five }
import ../../src/board { Board, Column }
import ../../src/bookings { Booking }

pub view DiaryGrid(board: Board) {
  live axis = axis_for(board.columns)

  <div class="diaries">
    <div class="axis" aria-hidden="true">
      <div class="track" style.height="{pixels(@axis.minutes())}px">
        for hour in @axis.start..=@axis.end by 60 {
          <span style.top="{pixels(hour - @axis.start)}px">{time_text(hour)}</span>
        }
      </div>
    </div>
    for column in board.columns key column.place {
      <DiaryColumn column={column} axis={@axis} elapsed={board.elapsed}/>
    }
  </div>
}

view DiaryColumn(column: Column, axis: Span, elapsed: Int) {
  <div class="diary" role="group" aria-label="{column.therapist}'s diary">
    <header>
      <Avatar name={column.therapist}/>
      <div>
        <h2>{column.therapist}</h2>
        <p class="hours">{column.hours?.shift.text() else "Day off"}</p>
      </div>
    </header>
    <div class="track" style.height="{pixels(axis.minutes())}px">
      if column.hours is some(hours) {
        <Placed span={hours.shift} axis={axis} class="shift"/>
        if hours.break_time is some(taken) {
          <Placed span={taken} axis={axis} class="break">"Break"</Placed>
        }
      }
      for gap in column.free key gap.start {
        <Placed span={gap} axis={axis}><Gap gap={gap} column={column}/></Placed>
      }
      for booking in column.bookings {
        <Placed span={booking.appointment.span()} axis={axis}><Block booking={booking}/></Placed>
      }
      if axis.start < elapsed < axis.end {
        <div class="now" style.top="{pixels(elapsed - axis.start)}px"></div>
      }
    </div>
  </div>
}

view Placed(span: Span, axis: Span, children: view(), ...div) {
  <div
    class="placed"
    class.short={span.minutes() < 30}
    class.tiny={span.minutes() < 15}
    style.top="{pixels(span.start - axis.start)}px"
    style.height="{pixels(span.minutes())}px"
    ...
  >
    children()
  </div>
}

view Gap(gap: Span, column: Column) {
  live is_largest = column.largest == gap

  <div class="gap" class.largest={@is_largest}>
    if @is_largest { <b>"Largest free stretch "</b> }
    <span>{length_text(gap.minutes())}</span>
  </div>
}

view Block(booking: Booking) {
  live details = booking.appointment.details

  <div class="block">
    <b>"{time_text(booking.appointment.start)} {@details.client_name}"</b>
    <span>{@details.treatment}</span>
  </div>
}

// At this scale a quarter of an hour has room for one line of text.
fn pixels(minutes: Int) -> F64 { F64(minutes) * 1.5 }

// The whole hours that take in everyone's shift.
fn axis_for(columns: [Column]) -> Span {
  shifts = columns.filter_map(column => column.hours?.shift)
  start = shifts.map(shift => shift.start).min() else nine_to_five.shift.start
  end = shifts.map(shift => shift.end).max() else nine_to_five.shift.end
  Span { start: start / 60 * 60, end: end.ceil_div(60) * 60 }
}
