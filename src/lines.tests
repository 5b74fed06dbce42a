import ./samples { gap_at }

type Word = hello | hooray | enjoy
data Draw { part: Part, word: Word, is_urgent: Bool }

fn as_heard(sayings: [Saying]) -> List<(Part, Text)> {
  sayings.sorted_by(saying => Int(saying.part)).map(saying => (saying.part, saying.text))
}

test "the search tries every possible line, and none twice" (draws: [Draw; 7]) {
  var offers = List<Saying>()
  for index, draw in draws {
    priority = if draw.is_urgent { 1 } else { 0 }
    offers.push(Saying { part: draw.part, pattern: "{index}", priority, text: draw.word.name })
  }

  offers.sort_by(saying => saying.rank())
  var choices: List<List<Saying>> = [[]]
  for offer in offers {
    for chosen in copy choices {
      if chosen.all(other => other.part != offer.part and other.text != offer.text) {
        choices.push(chosen + [offer])
      }
    }
  }

  possible = choices.filter(chosen => chosen.any(saying => saying.rank() == offers[0].rank()))
  var tried = Set<List<(Part, Text)>>()
  _ = compose(gap_at(0, "17:00", 9), offers, line => {
    expect tried.add(as_heard(line.sayings))
    false
  })

  expect tried == Set.of(possible.map(chosen => as_heard(chosen)))
}
