// The day's offers: first the moves that are worth a look, and then those that don't help.
import ../../share/clock { time_text }
import ../../share/dates { date_text }
import ../../share/money { Currency }
import ../../src/board { Board, Column, DayWithMoves }
import ../../src/suggestions { TriedOffer }
import ./move_card { MoveCard, RuledOutList }

data Entry { column: Column, tried: TriedOffer }

pub view MovePanel(board: Board, days: [DayWithMoves]) {
  live entries = entries_of(board)
  live helpful =
    @entries.filter(it => not it.tried.suggestions.is_empty()).sorted_by(it => rank(it.tried))
  live others = @entries.filter(it => it.tried.suggestions.is_empty())

  <aside class="moves stack" aria-label="Offers">
    <hgroup>
      <h2>"Suggested moves"</h2>
      <p>"Each is tried on its own. Accept one, and the rest are worked out again."</p>
    </hgroup>
    if @helpful.is_empty() {
      <p class="empty">
        if board.date < board.today {
          "This day has passed."
        } else if @entries.is_empty() {
          "No offers are open for this day. Clients post them from their own page."
        } else {
          "None of the open offers would lengthen a largest free stretch."
        }
      </p>
    }
    <div class="move-cards">
      for entry in @helpful key entry.tried.booking.id {
        <MoveCard tried={entry.tried} column={entry.column} currency={board.currency}/>
      }
    </div>
    if not @others.is_empty() {
      <h3>"Offers that don't help now"</h3>
      <ul class="list unhelpful">
        for entry in @others key entry.tried.booking.id {
          <UnhelpfulOffer entry={entry} currency={board.currency}/>
        }
      </ul>
    }
    <OtherDays days={days.filter(day => day.date != board.date)}/>
  </aside>
}

view OtherDays(days: [DayWithMoves]) {
  if days.is_empty() { return }
  <h3>"Moves on other days"</h3>
  <ul class="list other-days">
    for day in days {
      <li>
        <a href="/board?day={day.date}">{date_text(day.date)}</a>
        <span class="muted end">{day.clients.with_noun("move", "moves")}</span>
      </li>
    }
  </ul>
}

view UnhelpfulOffer(entry: Entry, currency: Currency) {
  live appointment = entry.tried.booking.appointment

  <li>
    <div>
      <b>{@appointment.details.client_name}</b>
      <small>
        "{time_text(@appointment.start)} with {entry.column.therapist}, for {currency.text(@appointment.asked())} off"
      </small>
      <RuledOutList ruled_out={entry.tried.ruled_out}/>
    </div>
  </li>
}

fn entries_of(board: Board) -> List<Entry> {
  board.columns.flat_map(column => column.offers.map(tried => Entry { column, tried }))
}

// The greatest gain comes first, and then the smallest discount.
fn rank(tried: TriedOffer) -> (Int, Int) {
  (-(tried.suggestions.first()?.move.gain else 0), tried.booking.appointment.asked().units)
}
