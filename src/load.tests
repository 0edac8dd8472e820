type Time = Int where -15 <= it <= 15
type Amount = Int where 1 <= it <= 6

test "a load finds the same room as counting the crowds at each minute does" (
  added: List<(Time, Amount, Amount)>,
  arrival: Amount,
  length: Amount,
  limit: Amount,
  start: Time,
  offset: i8?,
) {
  crowds = added.map(((from, minutes, people)) => Crowd {
    span: Span { from, until: from + minutes },
    people,
  })

  var load = Load()
  load.add_all(crowds)

  clear = List.filled_by(80, i => i - 40).filter(departure => every elapsed in 0..length {
    count_at(crowds, departure + arrival + elapsed) <= limit
  })

  visit = Span { from: arrival, until: arrival + length }
  var mark: Bookmark = offset.map(number => Int(number))
  expect load.next_clear(visit, limit, start, edit mark) == clear.first_where(each => each >= start)
  expect load.previous_clear(visit, limit, start, edit mark)
    == clear.last_where(each => each <= start)
  expect load.jams(limit) == crowding.jams(crowds, limit)
}

fn count_at(crowds: [Crowd], minute: Int) -> Int {
  crowds.filter(crowd => crowd.span.from <= minute < crowd.span.until).sum(crowd => crowd.people)
}
