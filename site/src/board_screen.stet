// The desk's screen for one day.
import icons { Icon }
import time
import ../../share/dates { date_text, relative_text }
import ../../share/money { Money }
import ../../src/board { Board }
import ./diary_grid { DiaryGrid }
import ./layout { Shell }
import ./move_panel { MovePanel }
import ./week_strip { WeekStrip }

view BoardScreen(day: time.Date? = none) at "/board" in Shell {
  live shown = await Server.board.day(day)
  live days = await Server.board.days_with_moves()

  <title>{date_text(@shown.date)}</title>
  <header class="board-header">
    <hgroup>
      <h1>{date_text(@shown.date)}</h1>
      <p>{summary(@shown)}</p>
    </hgroup>
    if not @shown.columns.is_empty() {
      <a class="button fit-in" href="/board/fit-in/{@shown.date}">
        <Icon name={icons.phone}/>"Fit someone in"
      </a>
    }
    <WeekStrip date={@shown.date} today={@shown.today} days={@days}/>
  </header>
  if @shown.columns.is_empty() {
    <div class="empty">
      <p>"Each therapist gets a diary here. Add your first one to begin."</p>
      <a class="button primary" href="/studio">"Set up the studio"</a>
    </div>
  } else {
    <div class="board">
      <MovePanel board={@shown} days={@days}/>
      <DiaryGrid board={@shown}/>
    </div>
  }
}

fn summary(board: Board) -> Text {
  booked = board.columns.flat_map(column => column.bookings).map(it => it.appointment)
  var parts: List<Text> = [
    relative_text(board.date, board.today),
    booked.size.with_noun("appointment", "appointments"),
  ]
  moved = booked.filter(it => it.is_moved_or_discounted())
  if not moved.is_empty() {
    given = Money.units(moved.sum(it => it.discount.units))
    parts.push("{moved.size} moved, for {board.currency.text(given)} off")
  }

  parts.join(" · ")
}
