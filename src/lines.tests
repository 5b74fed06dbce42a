import ./samples { gap_at }

type Word = hello | hooray | enjoy
data Draw { part: Part, word: Word, is_urgent: Bool }

fn as_heard(sayings: [Saying]) -> List<(Part, Text)> {
  sayings.sorted_by(saying => Int(saying.part)).map(saying => (saying.part, saying.text))
}

test "the search tries every possible line, and none twice" (draws: [Draw; 7]) {
  var offers = List<Saying>()
  for index, draw in draws {
    priority = if draw.is_urgent { 1 } else { 0 }
    offers.push(Saying { part: draw.part, pattern: "{index}", priority, text: draw.word.name })
  }

  offers.sort_by(saying => saying.rank())
  var choices: List<List<Saying>> = [[]]
  for offer in offers {
    for chosen in copy choices {
      if chosen.all(other => other.part != offer.part and other.text != offer.text) {
        choices.push(chosen + [offer])
      }
    }
  }

  possible = choices.filter(chosen => chosen.any(saying => saying.rank() == offers[0].rank()))
  var tried = Set<List<(Part, Text)>>()
  _ = compose(gap_at(0, "17:00", 9), offers, line => {
    expect tried.add(as_heard(line.sayings))
    false
  })

  expect tried == Set.of(possible.map(chosen => as_heard(chosen)))
}

type Words = hi | ho | hi_ho | hi_hi
data Overlapping { part: Part, words: Words, is_urgent: Bool }

test "known words are found just if some choice of phrases makes them" (draws: [Overlapping; 6]) {
  var offers = List<Saying>()
  for draw in draws {
    priority = if draw.is_urgent { 1 } else { 0 }
    text = draw.words.name.replace("_", " ")
    offers.push(Saying { part: draw.part, pattern: text, priority, text })
  }

  offers.sort_by(saying => saying.rank())

  // Tries every set of offers, even those that break the rules of a line.
  var choices: List<List<Saying>> = [[]], is_possible = Map<Text, Bool>()
  for offer in offers { choices.append(choices.map(chosen => chosen + [offer])) }

  for chosen in choices {
    words = as_heard(chosen).map(((_, text)) => text)
    is_line = Set.of(chosen.map(saying => saying.part)).size == chosen.size
      and Set.of(words).size == chosen.size
      and chosen.any(saying => saying.rank() == offers[0].rank())
    edit entry = is_possible.get_or_insert(words.join(" "), false)
    entry = entry or is_line
  }

  for known, expected in is_possible {
    found = search(gap_at(0, "17:00", 9), offers, start => known.starts_with(start))
    expect found.any(line => line.text() == known) == expected
  }
}
