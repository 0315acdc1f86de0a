// The moves behind an appointment's discount.
import ./clock { Minute }
import ./entries { Name }
import ./money { Amount }

// One move, with its own discount. A line that `is_earlier` stands for all of the moves that were
// made before lines were kept.
pub data Line { from: Minute, to: Minute, discount: Amount, is_earlier: Bool = false }

// Whether each line begins where the last one ended, and together they go from `first` to `last`.
pub fn leads(lines: [Line], first: Minute, last: Minute) -> Bool {
  claim result
    == if lines.is_empty() {
      first == last
    } else {
      lines[0].from == first
        and lines[lines.size - 1].to == last
        and every i in 1..lines.size { lines[i].from == lines[i - 1].to }
    }

  if lines.is_empty() { return first == last }
  for i in 1..lines.size {
    if lines[i].from != lines[i - 1].to { return false }
  }

  lines[0].from == first and lines[lines.size - 1].to == last
}

// Whom a move made room for, as they were booked then. Only the desk may see this.
pub data Caller { name: Name, treatment: Name, start: Minute }

// The callers of one appointment's lines, by the line's position.
pub type Callers = Map<Int, Caller>
