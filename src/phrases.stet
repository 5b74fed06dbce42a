// The producer's phrases, and what each one says at a gap.
import ./clock { Minute }
import ./facts { Fact, Role, Situation }
import ./schedule { Feed, Show }

// A line has at most one phrase from each part, in this order.
pub type Part = hello | recap | main | goodbye

pub type Piece = words(Text) | title(Role) | start(Role) | time | day

// `pattern` is the words as the producer wrote them, blanks and all.
pub data Phrase {
  part: Part,
  pattern: Text,
  pieces: List<Piece>,
  conditions: List<Fact>,
  priority: Size,
}

// A phrase with its blanks filled in.
pub data Saying { part: Part, pattern: Text, priority: Size, text: Text }

// A lower rank comes first. Of the sayings that are true at a gap and fit it, those with the first
// rank are its leads, and its line has to include one of them.
pub fn Saying.rank(self) -> (Int, Bool) { (-@priority, @part != :main) }

// What a piece has to say at this time on this feed, or none if it's about a programme that isn't
// on.
spec fn Piece.true_words(self, shows: [Show], feed: Feed, at: Minute) -> Text? {
  match self {
    :words(words) => words
    :title(role) => (try facts.show_with(role, shows, feed, at)).title
    :start(role) => clock.spoken((try facts.show_with(role, shows, feed, at)).start.floor_mod(720))
    :time => clock.spoken(at.floor_mod(720))
    :day => clock.day_name(clock.weekday(at))
  }
}

// A phrase is true if its conditions hold and its blanks can be filled.
pub spec fn Phrase.is_true(self, shows: [Show], feed: Feed, at: Minute) -> Bool {
  (every fact in @conditions { facts.is_true(fact, shows, feed, at) })
    and every piece in @pieces { piece.true_words(shows, feed, at) is not none }
}

// Returns whether this is the phrase, word for word, with the truth in each of its blanks.
pub spec fn Saying.is_filled_from(
  self,
  phrase: Phrase,
  shows: [Show],
  feed: Feed,
  at: Minute,
) -> Bool {
  @part == phrase.part
    and @pattern == phrase.pattern
    and @priority == phrase.priority
    and @text.bytes
      == phrase.pieces.flat_map(piece => (piece.true_words(shows, feed, at) else "").bytes)
}

fn Piece.fill(self, situation: Situation) -> Text? {
  proved require situation.is_faithful()
  claim result == @true_words(situation.shows, situation.feed, situation.at)

  match self {
    :words(words) => words
    :title(role) => (try situation.show(role)).title
    :start(role) => clock.spoken(clock.face((try situation.show(role)).start))
    :time => clock.spoken(clock.face(situation.at))
    :day => clock.day_name(clock.weekday(situation.at))
  }
}

// Returns none if the phrase isn't true there.
pub fn Phrase.say(self, situation: Situation) -> Saying? {
  proved require situation.is_faithful()
  claim (result is not none) == @is_true(situation.shows, situation.feed, situation.at)
  claim if result is some(saying) {
    saying.is_filled_from(self, situation.shows, situation.feed, situation.at)
  }

  if not @conditions.all(fact => situation.holds(fact)) { return none }
  var text = ""
  for piece in @pieces { text.add(try piece.fill(situation)) }
  Saying { part: @part, pattern: @pattern, priority: @priority, text }
}

pub type PhraseError = unmatched_brace | unknown_blank(Text) | unknown_condition(Text)

PhraseError is Shown {
  fn text(self) -> Text {
    match self {
      :unmatched_brace => "the words have a brace without its partner"
      :unknown_blank(name) => "there's no blank called \{{name}}"
      :unknown_condition(condition) => "there's no condition \"{condition}\""
    }
  }
}

table blank_named(name: Str) -> Piece? {
  "previous"       => :title(:previous)
  "next"           => :title(:next)
  "then"           => :title(:then)
  "first tomorrow" => :title(:first_tomorrow)
  "then time"      => :start(:then)
  "repeat time"    => :start(:repeat)
  "opening time"   => :start(:first_tomorrow)
  "time"           => :time
  "day"            => :day
  else             => none
}

// Reads words such as "Up next, it's {next}!".
pub fn parse_words(text: Str) -> List<Piece> {
  var pieces = List<Piece>(), rest = text
  loop {
    (words, after_brace) = rest.cut('{')
    if words.has('}') { fail PhraseError.unmatched_brace }
    if not words.is_empty() { pieces.push(:words(words)) }

    (name, some(after_blank)) =
      (after_brace else return pieces).cut('}') else fail PhraseError.unmatched_brace
    pieces.push(blank_named(name.trim().lower_ascii()) else fail PhraseError.unknown_blank(name))
    rest = after_blank
  }
}

table condition_named(name: Str) -> Fact? {
  "morning"                => :between(0, 12 * 60)
  "afternoon"              => :between(12 * 60, 18 * 60)
  "evening"                => :between(18 * 60, 24 * 60)
  "weekday"                => :days(1, 5)
  "weekend"                => :days(6, 7)
  "opening"                => :opening
  "closing"                => :closing
  "back later"             => :pausing
  "previous"               => :exists(:previous)
  "next"                   => :exists(:next)
  "open tomorrow"          => :on_tomorrow
  "previous back tomorrow" => :back_tomorrow(:previous)
  "next back tomorrow"     => :back_tomorrow(:next)
  else                     => none
}

fn parse_condition(text: Str) -> Fact? {
  name = text.lower_ascii()
  if condition_named(name) is some(fact) { return fact }
  if clock.day_names.find_where(day => day.lower_ascii() == name) is some(index) {
    return :days(index + 1, index + 1)
  }

  words = name.words().list()
  match words {
    ["last", "before", bedtime] => :last_before(try clock.parse_time(bedtime))
    ["from", time] => :between(try clock.parse_time(time), clock.day)
    ["before", time] => :between(0, try clock.parse_time(time))
    ["previous", "is", _, ..] => :titled(:previous, title_in(text))
    ["next", "is", _, ..] => :titled(:next, title_in(text))
    else => none
  }
}

// Returns the title from a condition such as "next is Puddle Farm", with its capitals.
fn title_in(condition: Str) -> Text { condition.words().list()[2..].join(" ") }

// Reads conditions such as "weekend; last before 19:30", which all have to be true.
pub fn parse_conditions(text: Str) -> List<Fact> {
  var conditions = List<Fact>()
  for each in text.split(';') {
    condition = each.trim()
    if condition.is_empty() { continue }
    conditions.push(parse_condition(condition) else fail PhraseError.unknown_condition(condition))
  }

  conditions
}
