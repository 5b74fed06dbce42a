// Looks for input that may not do what the producer meant. It warns and doesn't refuse, since the
// week can still be planned, and the producer may have meant it.
import unicode
import ./clock
import ./facts { Fact, Situation }
import ./phrases { Phrase }
import ./sheets { Cell }
import ./timing { Gap }
import ./week { Week }

type Topic = tomorrow | time_of_day | day_of_week

fn topic_of_word(word: Str) -> Topic? {
  match word {
    "tomorrow" => :tomorrow
    "morning" | "afternoon" | "evening" | "tonight" | "bedtime" | "clock" => :time_of_day
    "weekend" => :day_of_week
    else => if clock.day_names.any(day => day.lower_ascii() == word) { :day_of_week } else { none }
  }
}

fn topic_of_fact(fact: Fact) -> Topic? {
  match fact {
    :back_tomorrow(_) | :on_tomorrow => :tomorrow
    :between(_, _) | :last_before(_) => :time_of_day
    :days(_, _) => :day_of_week
    else => none
  }
}

fn is_checked(topic: Topic, phrase: Phrase) -> Bool {
  has_blank_for_tomorrow = phrase.pieces.any(piece => {
    piece is :start(:repeat) | :start(:first_tomorrow) | :title(:first_tomorrow)
  })

  (topic == :tomorrow and has_blank_for_tomorrow)
    or phrase.conditions.any(fact => topic_of_fact(fact) == topic)
}

// Returns the text's words, with no punctuation.
fn words_in(text: Str) -> List<Text> {
  words =
    unicode.split_where(text, char => not unicode.is_letter(char) and not unicode.is_digit(char))
  words.filter(word => not word.is_empty()).map(word => copy word)
}

// Some of a phrase's plain words, by their positions.
data Span { from: Int, until: Int }

fn Span.is_inside_any(self, others: [Span]) -> Bool {
  others.any(other => other.from <= @from and @until <= other.until)
}

fn mentions(title: Str, plain: [Text]) -> List<Span> {
  wanted = words_in(title)
  var found = List<Span>()
  for from in 0..plain.size {
    if not wanted.is_empty() and plain[from..].first_items(wanted.size) == wanted {
      found.push(Span { from, until: from + wanted.size })
    }
  }

  found
}

// The program knows what a phrase claims only from its blanks and conditions. This guesses at plain
// words that claim more, and also finds a condition on a title that the schedule lacks.
fn wording_problems(phrase: Phrase, titles: Set<Text>) -> List<Text> {
  var found = List<Text>(), plain = List<Text>(), checked = List<Span>()
  for piece in phrase.pieces {
    // A blank leaves an empty word, so that no title is found across it.
    if piece is :words(words) { plain.append(words_in(words)) } else { plain.push("") }
  }

  for fact in phrase.conditions {
    :titled(_, title) = fact else continue
    if not titles.has(title) { found.push("needs {title}, which isn't in the schedule") }
    checked.append(mentions(title, plain))
  }

  for title in titles {
    if mentions(title, plain).any(span => not span.is_inside_any(checked)) {
      found.push("names {title}, but no condition checks that")
    }
  }

  for at, word in plain {
    topic = topic_of_word(word.lower_ascii()) else continue
    span = Span { from: at, until: at + 1 }
    if not span.is_inside_any(checked) and not is_checked(topic, phrase) {
      found.push_unique("says \"{word}\", but no condition checks that")
    }
  }

  found
}

fn stray_pin_warning(cell: Cell) -> Text {
  "{cell.file}, line {cell.line}: \"{cell.text}\" is a phrase, but its column isn't called say"
}

spec fn is_true_at(phrase: Phrase, gap: Gap, week: Week) -> Bool {
  opaque
  phrase.is_true(week.schedule.shows, gap.feed, gap.at)
}

fn untrue_at(phrases: [Phrase], gap: Gap, week: Week) -> List<Phrase> {
  claim every phrase: Phrase {
    result.has(phrase) == (phrases.has(phrase) and not is_true_at(phrase, gap, week))
  }

  situation = Situation(week.schedule, gap.feed, gap.at)
  phrases.filter(phrase => phrase.say(situation) is none)
}

fn never_true_phrases(week: Week) -> List<Phrase> {
  claim every phrase in week.phrases {
    result.has(phrase) == every gap in week.gaps { not is_true_at(phrase, gap, week) }
  }

  var left = copy week.phrases
  for gap in week.gaps {
    if not left.is_empty() { left = untrue_at(left, gap, week) }
  }

  left
}

const never_true_problem = "is true at no gap"

fn phrase_warning(phrase: Phrase, problem: Str) -> Text {
  "the phrase \"{phrase.pattern}\" {problem}"
}

pub fn find(week: Week, stray_pins: [Cell]) -> List<Text> {
  // The producer is told of every phrase that can't be said this week, whatever the cause.
  claim every phrase in week.phrases {
    if not week.gaps.any(gap => is_true_at(phrase, gap, week)) {
      result.has(phrase_warning(phrase, never_true_problem))
    }
  }

  titles = Set.of(week.schedule.shows.map(show => show.title))
  never_true = never_true_phrases(week)
  var found = stray_pins.map(cell => stray_pin_warning(cell))
  for phrase in week.phrases {
    found.append(wording_problems(phrase, titles).map(problem => phrase_warning(phrase, problem)))
    if never_true.has(phrase) { found.push(phrase_warning(phrase, never_true_problem)) }
  }

  found
}
