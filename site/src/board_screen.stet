// The desk's screen for one day.
import time
import ../../share/dates { date_text, relative_text }
import ../../src/board
import ./diary_grid { DiaryGrid }
import ./layout { Shell }
import ./move_panel { MovePanel }
import ./week_strip { WeekStrip }

view BoardScreen(day: time.Date? = none) at "/board" in Shell {
  live shown = await Server.board.day(day)
  live booked = @shown.columns.sum(column => column.bookings.size)

  <title>{date_text(@shown.date)}</title>
  <header class="board-header">
    <hgroup>
      <h1>{date_text(@shown.date)}</h1>
      <p>
        "{relative_text(@shown.date, @shown.today)} · {@booked.with_noun("appointment", "appointments")}"
      </p>
    </hgroup>
    <WeekStrip date={@shown.date} today={@shown.today}/>
  </header>
  if @shown.columns.is_empty() {
    <div class="empty">
      <p>"Each therapist gets a diary here. Add your first one to begin."</p>
      <a class="button primary" href="/studio">"Set up the studio"</a>
    </div>
  } else {
    <div class="board">
      <MovePanel board={@shown}/>
      <DiaryGrid board={@shown}/>
    </div>
  }
}
