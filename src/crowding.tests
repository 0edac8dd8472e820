import ./span { Span }

fn crowd(from: Int, until: Int, people: Int) -> Crowd {
  Crowd { span: Span { from, until }, people }
}

fn jam(from: Int, until: Int, peak: Int) -> Jam { Jam { span: Span { from, until }, peak } }

test "a crowd that leaves as another arrives doesn't meet it" {
  expect jams([crowd(5, 9, 60), crowd(0, 5, 60)], 60) == []
  expect jams([crowd(4, 9, 60), crowd(0, 5, 60)], 119) == [jam(4, 5, 120)]
}

test "a jam lasts as long as there are too many people, whoever they are" {
  crowds = [crowd(0, 10, 5), crowd(2, 4, 1), crowd(4, 6, 3), crowd(7, 8, 1)]
  expect jams(crowds, 5) == [jam(2, 6, 8), jam(7, 8, 6)]
}

type Small = Int where 0 <= it < 12

test "the jams are those that a count of each minute finds" (
  drawn: List<(Small, Small, Small)>,
  limit: Small,
) {
  crowds = drawn.map(((from, length, people)) => crowd(from, from + length + 1, people))
  var expected = List<Jam>(), start = 0, peak = 0
  for minute in 0..30 {
    people = crowds.filter(each => each.span.from <= minute < each.span.until).sum(c => c.people)
    if people > limit {
      peak = max(peak, people)
    } else {
      if start < minute { expected.push(jam(start, minute, peak)) }
      start = minute + 1
      peak = 0
    }
  }

  expect jams(crowds, limit) == expected
}
