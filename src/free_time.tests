fn span(start: Int, end: Int) -> Span { Span { start, end } }

expect stretches(span(0, 100), []) == [span(0, 100)]

expect stretches(span(10, 100), [span(60, 70), span(0, 20), span(70, 75)])
  == [span(20, 60), span(75, 100)]

expect largest(span(0, 100), [span(0, 50), span(50, 100)]) is none
expect largest(span(0, 100), [span(40, 60)]) == span(0, 40)

type Start = Int where 0 <= it <= 70
type Length = Int where 1 <= it <= 12

test "the stretches are the runs of free minutes" (taken: List<(Start, Length)>) {
  busy = taken.map(((start, length)) => span(start, start + length))
  var runs = List<Span>()
  for minute in 5..65 {
    if busy.any(it => it.start <= minute < it.end) { continue }
    if runs.last()?.end == minute {
      runs[runs.size - 1].end = minute + 1
    } else {
      runs.push(span(minute, minute + 1))
    }
  }

  expect stretches(span(5, 65), busy) == runs
}
