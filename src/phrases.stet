// The producer's phrases, and what each one says at a gap.
import ./clock
import ./facts { Fact, Role, Situation }

// A line has at most one phrase from each part, in this order.
pub type Part = hello | recap | main | goodbye

pub type Piece = words(Text) | title(Role) | start(Role) | time | day

// `pattern` is the words as the producer wrote them, blanks and all.
pub data Phrase {
  part: Part,
  pattern: Text,
  pieces: List<Piece>,
  conditions: List<Fact>,
  priority: Size,
}

// A phrase with its blanks filled in, and all that it then claims.
pub data Saying { part: Part, pattern: Text, priority: Size, text: Text, facts: List<Fact> }

// A lower rank comes first. Of the sayings that are true at a gap and fit it, those with the first
// rank are its leads, and its line has to include one of them.
pub fn Saying.rank(self) -> (Int, Bool) { (-@priority, @part != :main) }

fn Piece.can_fill(self, situation: Situation) -> Bool {
  match self {
    :title(role) | :start(role) => situation.holds(:exists(role))
    :words(_) | :time | :day => true
  }
}

// Returns the words for this piece, and the fact that they state if it's a blank.
fn Piece.fill(self, situation: Situation) -> (Text, Fact?) {
  proved require @can_fill(situation)
  claim (result.1 is none) == (self is :words(_))
  claim if result.1 is some(fact) { situation.holds(fact) }
  claim if self is :title(role) { result.1 == :titled(role, result.0) }

  match self {
    :words(words) => (words, none)
    :title(role) => {
      show = situation.show(role) else panic("the blank can be filled")
      (show.title, :titled(role, show.title))
    }
    :start(role) => {
      show = situation.show(role) else panic("the blank can be filled")
      face = clock.face(show.start)
      (clock.spoken(face), :starts_at(role, face))
    }
    :time => {
      face = clock.face(situation.at)
      (clock.spoken(face), :time_is(face))
    }
    :day => {
      weekday = clock.weekday(situation.at)
      (clock.day_name(weekday), :days(weekday, weekday))
    }
  }
}

pub fn Phrase.is_true(self, situation: Situation) -> Bool {
  @conditions.all(fact => situation.holds(fact)) and @pieces.all(piece => piece.can_fill(situation))
}

// Returns none if the phrase isn't true there.
pub fn Phrase.say(self, situation: Situation) -> Saying? {
  claim (result is not none) == @is_true(situation)
  claim if result is some(saying) {
    every fact in saying.facts { situation.holds(fact) }
  }

  claim if result is some(saying) {
    every fact in @conditions { saying.facts.has(fact) }
  }

  if not @is_true(situation) { return none }
  var text = "", stated = @conditions
  for piece in @pieces {
    (words, fact) = piece.fill(situation)
    text.add(words)
    if fact is some(claimed) { stated.push(claimed) }
  }

  Saying { part: @part, pattern: @pattern, priority: @priority, text, facts: stated }
}

pub type PhraseError = unmatched_brace | unknown_blank(Text) | unknown_condition(Text)

PhraseError is Shown {
  fn text(self) -> Text {
    match self {
      :unmatched_brace => "the words have a brace without its partner"
      :unknown_blank(name) => "there's no blank called \{{name}}"
      :unknown_condition(condition) => "there's no condition \"{condition}\""
    }
  }
}

table blank_named(name: Str) -> Piece? {
  "previous"       => :title(:previous)
  "next"           => :title(:next)
  "then"           => :title(:then)
  "first tomorrow" => :title(:first_tomorrow)
  "then time"      => :start(:then)
  "repeat time"    => :start(:repeat)
  "opening time"   => :start(:first_tomorrow)
  "time"           => :time
  "day"            => :day
  else             => none
}

// Reads words such as "Up next, it's {next}!".
pub fn parse_words(text: Str) -> List<Piece> {
  var pieces = List<Piece>(), rest = text
  loop {
    (words, after_brace) = rest.cut('{')
    if words.has('}') { fail PhraseError.unmatched_brace }
    if not words.is_empty() { pieces.push(:words(words)) }

    (name, some(after_blank)) =
      (after_brace else return pieces).cut('}') else fail PhraseError.unmatched_brace
    pieces.push(blank_named(name.trim().lower_ascii()) else fail PhraseError.unknown_blank(name))
    rest = after_blank
  }
}

table condition_named(name: Str) -> Fact? {
  "morning"                => :between(0, 12 * 60)
  "afternoon"              => :between(12 * 60, 18 * 60)
  "evening"                => :between(18 * 60, 24 * 60)
  "weekday"                => :days(1, 5)
  "weekend"                => :days(6, 7)
  "opening"                => :opening
  "closing"                => :closing
  "back later"             => :pausing
  "previous"               => :exists(:previous)
  "next"                   => :exists(:next)
  "open tomorrow"          => :exists(:first_tomorrow)
  "previous back tomorrow" => :back_tomorrow(:previous)
  "next back tomorrow"     => :back_tomorrow(:next)
  else                     => none
}

fn parse_condition(text: Str) -> Fact? {
  name = text.lower_ascii()
  if condition_named(name) is some(fact) { return fact }
  if clock.day_names.find_where(day => day.lower_ascii() == name) is some(index) {
    return :days(index + 1, index + 1)
  }

  words = name.words().list()
  match words {
    ["last", "before", bedtime] => :last_before(try clock.parse_time(bedtime))
    ["from", time] => :between(try clock.parse_time(time), clock.day)
    ["before", time] => :between(0, try clock.parse_time(time))
    ["previous", "is", _, ..] => :titled(:previous, title_in(text))
    ["next", "is", _, ..] => :titled(:next, title_in(text))
    else => none
  }
}

// Returns the title from a condition such as "next is Puddle Farm", with its capitals.
fn title_in(condition: Str) -> Text { condition.words().list()[2..].join(" ") }

// Reads conditions such as "weekend; last before 19:30", which all have to be true.
pub fn parse_conditions(text: Str) -> List<Fact> {
  var conditions = List<Fact>()
  for each in text.split(';') {
    condition = each.trim()
    if condition.is_empty() { continue }
    conditions.push(parse_condition(condition) else fail PhraseError.unknown_condition(condition))
  }

  conditions
}
