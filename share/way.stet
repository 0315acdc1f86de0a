// A way to fit a caller in: their time, and the moves that make room for it.
import ./clock { Minute, Span }
import ./entries { Address, Name }
import ./money { Amount, Money }

// A client who offers to move from `span`. `discount` is what they ask, and leaves out any that
// they earned earlier.
pub data Mover { id: Text, name: Name, email: Address?, span: Span, discount: Amount }

pub data Step { mover: Mover, to: Minute }

pub fn Step.landing(self) -> Span { Span { start: @to, end: @to + @mover.span.minutes() } }

// Two moves are made in this order.
pub type Moves = no_move | one(Step) | two(Step, Step)

pub fn Moves.steps(self) -> List<Step> {
  match self {
    :no_move => []
    :one(only) => [only]
    :two(first, second) => [first, second]
  }
}

pub fn Moves.cost(self) -> Money {
  match self {
    :no_move => 0.00
    :one(only) => only.mover.discount
    :two(first, second) => first.mover.discount + second.mover.discount
  }
}

pub data Way { span: Span, moves: Moves }
