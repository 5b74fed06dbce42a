import ./library { Library }
import ./phrases { Phrase }
import ./recordings { Recording }
import ./samples { evenings, gap_at, made, phrase }
import ./schedule { Schedule }

fn words_of(link: Link) -> Text {
  match link.outcome {
    :filled(line) => line.text()
    :unfilled(why) => "{why}"
  }
}

// Each of `played` is a time on Monday's main feed, and what Maya said then in the earlier list.
// Each of `pinned` is such a time, and the words of a phrase.
fn week_of(
  gaps: [Gap],
  phrases: [Phrase],
  library: Library = Library.absent(),
  schedule: Schedule = evenings(),
  played: [(Str, Str)] = [],
  pinned: [(Str, Str)] = [],
) -> Week {
  var week = Week { schedule, gaps, phrases, library }
  for (time, text) in played {
    week.earlier.played[(:main, samples.on(0, time))] = Recording { voice: "Maya", text }
  }

  for (time, pattern) in pinned { week.pins[(:main, samples.on(0, time))] = pattern }

  week
}

// Plans the week, and returns each link's words, or why it has none.
fn Week.said(self, rest: Duration = 3h) -> List<Text> {
  plan(self, rest).map(link => words_of(link))
}

test "a line has one phrase from each part, and keeps the main one as the gap shrinks" {
  phrases = [
    phrase(:goodbye, "Enjoy it!"),
    phrase(:main, `Up next, {next}.`),
    phrase(:main, `Now it's time for {next}.`),
    phrase(:recap, `That was {previous}.`),
  ]
  expect week_of([gap_at(0, "17:30", 30)], phrases).said()
    == ["That was Pip. Up next, Moles. Enjoy it!"]
  expect week_of([gap_at(0, "17:30", 7.99)], phrases).said() == ["Up next, Moles. Enjoy it!"]
  expect week_of([gap_at(0, "17:30", 3)], phrases).said() == ["Up next, Moles."]
  expect week_of([gap_at(0, "17:30", 2)], phrases).said() == ["Enjoy it!"]
}

test "the true phrase with the highest priority is said, if it fits" {
  phrases = [
    phrase(:main, `Next, {next}.`),
    phrase(:recap, `{previous} is back tomorrow.`, "previous back tomorrow", priority: 1),
    phrase(:main, "Last one before bed, everyone!", "last before 19:00", priority: 2),
  ]
  expect week_of([gap_at(0, "18:30", 5)], phrases).said() == ["Last one before bed, everyone!"]
  expect week_of([gap_at(0, "18:30", 4)], phrases).said() == ["Pip is back tomorrow."]
  expect week_of([gap_at(0, "18:00", 5)], phrases).said() == ["Next, Pip."]
}

test "an unfilled gap says why" {
  phrases = [phrase(:main, `Now it's time for {next}.`), phrase(:main, `Up next, {next}.`)]
  gaps = [gap_at(0, "19:00", 30), gap_at(0, "17:00", 2.99)]
  expect week_of(gaps, phrases).said() == ["too_short(3.00)", "nothing_true"]
}

fn with_a_recap() -> List<Phrase> {
  [phrase(:main, `Up next, {next}.`), phrase(:recap, `That was {previous}.`)]
}

test "a recording is reused on the other feed, though a longer line could be written there" {
  phrases = [phrase(:main, `Up next, {next}.`), phrase(:hello, "Good evening!", "evening")]
  gaps = [gap_at(0, "17:30", 10), gap_at(0, "18:30", 10, :plus1)]
  expect week_of(gaps, phrases).said() == ["Up next, Moles.", "Up next, Moles."]
}

test "a recording isn't reused where a word of it would be untrue" {
  phrases = [phrase(:main, `Up next, {next}.`), phrase(:hello, `It's {time}.`)]
  expect week_of([gap_at(0, "17:00", 10), gap_at(0, "18:00", 10, :plus1)], phrases).said()
    == ["It's five o'clock. Up next, Pip.", "It's six o'clock. Up next, Pip."]
}

test "a recording isn't reused in a gap that's too short, or that another voice has" {
  expect week_of([gap_at(0, "17:30", 6), gap_at(0, "18:30", 5, :plus1)], with_a_recap()).said()
    == ["That was Pip. Up next, Moles.", "Up next, Moles."]
  expect week_of([gap_at(0, "17:00", 10), gap_at(0, "19:00", 10, :plus1, "Tom")], with_a_recap())
      .said()
    == ["Up next, Pip.", "That was Moles. Up next, Pip."]
}

test "a long gap isn't left with the words of a short one" {
  expect week_of([gap_at(0, "17:30", 3), gap_at(0, "18:30", 10, :plus1)], with_a_recap()).said()
    == ["Up next, Moles.", "That was Pip. Up next, Moles."]
}

test "reuse never costs a gap its bedtime phrase" {
  phrases = [
    phrase(:main, `Up next, {next}.`),
    phrase(:goodbye, "Then bed!", "last before 19:00", 1),
  ]
  expect week_of([gap_at(0, "17:30", 10), gap_at(0, "18:30", 10, :plus1)], phrases).said()
    == ["Up next, Moles.", "Up next, Moles. Then bed!"]
}

test "a recording isn't reused where its words would be parts in the wrong order" {
  schedule = samples.on_both_feeds([(0, "11:30", 30, "Pip")])
  gaps = [gap_at(0, "11:30", 9), gap_at(0, "12:30", 9, :plus1)]
  phrases = [
    phrase(:hello, "Hooray!", "morning"),
    phrase(:goodbye, "Hooray!", "afternoon"),
    phrase(:main, `Here is {next}.`),
  ]
  expect week_of(gaps, phrases, schedule: schedule).said()
    == ["Hooray! Here is Pip.", "Here is Pip. Hooray!"]
}

test "a recording isn't reused where its words would be two phrases of one part" {
  phrases = [
    phrase(:hello, "Hooray!", "afternoon"),
    phrase(:main, "Hooray!", "evening"),
    phrase(:main, `Here is {next}.`),
  ]
  expect week_of([gap_at(0, "17:30", 9), gap_at(0, "18:30", 9, :plus1)], phrases).said()
    == ["Hooray! Here is Moles.", "Hooray!"]
}

test "words that two parts share are reused in the part that suits the recording" {
  gaps = [gap_at(0, "17:30", 9), gap_at(0, "18:30", 9, :plus1)]
  phrases = [
    phrase(:goodbye, "Hooray!", "evening"),
    phrase(:hello, "Hooray!"),
    phrase(:main, `Here is {next}.`),
  ]
  expect week_of(gaps, phrases).said() == ["Hooray! Here is Moles.", "Hooray! Here is Moles."]

  // Here the goodbye has to be said, and the hello can't stand in for it.
  expect week_of(gaps, phrases + [phrase(:goodbye, "Hooray!", "evening", priority: 1)]).said()
    == ["Hooray! Here is Moles.", "Here is Moles. Hooray!"]
}

fn two_ways() -> List<Phrase> {
  [phrase(:main, `Up next, {next}.`), phrase(:main, `Here's {next}.`)]
}

test "new lines take turns with the phrases" {
  expect week_of([gap_at(0, "17:00", 9), gap_at(0, "17:30", 9)], two_ways()).said()
    == ["Up next, Pip.", "Here's Moles."]
}

test "a feed plays a recording again only after its rest" {
  gaps = [gap_at(0, "17:00", 9), gap_at(0, "18:00", 9)]
  expect week_of(gaps, two_ways()).said(rest: 61m) == ["Up next, Pip.", "Here's Pip."]
  expect week_of(gaps, two_ways()).said(rest: 60m) == ["Up next, Pip.", "Up next, Pip."]
}

test "the rest counts a later gap that was planned first" {
  expect week_of([gap_at(0, "17:00", 9), gap_at(0, "18:00", 10)], two_ways()).said()
    == ["Here's Pip.", "Up next, Pip."]
}

test "when every line has just been heard, the one that's furthest away is repeated" {
  gaps = [gap_at(0, "17:00", 9), gap_at(0, "18:00", 9), gap_at(1, "17:00", 9)]
  expect week_of(gaps, two_ways()).said(rest: 48h)
    == ["Up next, Pip.", "Here's Pip.", "Up next, Pip."]
}

test "an extra that was just heard is left out, unless the line would be a repeat without it" {
  schedule = samples.on_both_feeds([
    (0, "17:00", 10, "Pip"),
    (0, "17:10", 10, "Moles"),
    (0, "17:20", 10, "Moles"),
  ])
  gaps = [gap_at(0, "17:00", 9), gap_at(0, "17:10", 9), gap_at(0, "17:20", 9)]
  phrases = [phrase(:main, `Here's {next}.`), phrase(:goodbye, "Enjoy!")]
  expect week_of(gaps, phrases, schedule: schedule).said()
    == ["Here's Pip. Enjoy!", "Here's Moles.", "Here's Moles. Enjoy!"]
}

// Moles starts this many minutes after Pip, and there's a gap before each.
fn pip_then_moles(minutes: Int, phrases: [Phrase]) -> Week {
  second = "17:{minutes.zero_pad(2)}"
  schedule = samples.on_both_feeds([(0, "17:00", minutes, "Pip"), (0, second, 10, "Moles")])
  week_of([gap_at(0, "17:00", 9), gap_at(0, second, 9)], phrases, schedule: schedule)
}

test "an extra rests for half an hour" {
  phrases = [phrase(:main, `Here's {next}.`), phrase(:goodbye, "Enjoy!")]
  expect pip_then_moles(29, phrases).said() == ["Here's Pip. Enjoy!", "Here's Moles."]
  expect pip_then_moles(30, phrases).said() == ["Here's Pip. Enjoy!", "Here's Moles. Enjoy!"]
}

test "a main phrase isn't an extra, even if another has priority" {
  phrases = [phrase(:main, `Here's {next}.`), phrase(:goodbye, `Enjoy {next}!`, priority: 1)]
  expect pip_then_moles(10, phrases).said()
    == ["Here's Pip. Enjoy Pip!", "Here's Moles. Enjoy Moles!"]
}

test "of two rested recordings, the one whose phrase has gone unheard for longer is played" {
  gaps = [gap_at(0, "17:00", 9), gap_at(0, "18:00", 9), gap_at(1, "17:00", 9)]
  expect week_of(gaps, two_ways()).said() == ["Up next, Pip.", "Here's Pip.", "Up next, Pip."]
  expect week_of(gaps + [gap_at(0, "18:30", 9)], two_ways()).said()
    == ["Up next, Pip.", "Here's Pip.", "Up next, Moles.", "Here's Pip."]
}

test "phrases that are listed many times are planned promptly, and as if they were listed once" {
  book = [
    phrase(:hello, "Hi!"),
    phrase(:recap, "Well!"),
    phrase(:main, "More soon."),
    phrase(:goodbye, "Bye!"),
  ]

  // There are eight lines to say, so the ninth gap has to look through them all.
  schedule = samples.on_both_feeds(List.filled_by(9, day => (day, "17:00", 30, "Pip")))
  week = Week { schedule, gaps: List.filled_by(9, day => gap_at(day, "17:00", 9)), phrases: book }
  padded = Week { ..week, phrases: List.filled(100, book).flat_map(each => each) }
  expect plan(padded, 24h * 9) == plan(week, 24h * 9)

  library = made([("Hi! Well! More soon. Bye!", 5), ("More soon.", 10)])
  expect plan(Week { ..padded, library }, 24h * 9) == plan(Week { ..week, library }, 24h * 9)
}

test "a made recording fits only if its estimate and its measured length both do" {
  phrases = [phrase(:main, `Here's {next}.`)]
  long = made([("Here's Pip.", 2.8)])
  expect week_of([gap_at(0, "17:00", 2.8)], phrases, long).said() == ["Here's Pip."]
  expect week_of([gap_at(0, "17:00", 2.79)], phrases, long).said() == ["too_short(2.80)"]
  expect week_of([gap_at(0, "17:00", 2, voice: "Tom")], phrases, long).said() == ["Here's Pip."]
  expect week_of([gap_at(0, "17:00", 1.99)], phrases, made([("Here's Pip.", 1)])).said()
    == ["too_short(2.00)"]
}

test "a take that ran long isn't reused in a shorter gap, even as the last resort" {
  gaps = [gap_at(0, "17:00", 5), gap_at(0, "18:00", 4)]
  expect week_of(gaps, [phrase(:main, `Here's {next}.`)], made([("Here's Pip.", 5)]))
      .said(each(0h, 3h))
    == ["Here's Pip.", "too_short(5.00)"]
}

test "where a take is too long, priority drops only if no other line with that phrase fits" {
  gaps = [gap_at(0, "18:30", 4)]
  phrases = [
    phrase(:hello, "Hello!"),
    phrase(:main, `Here's {next}.`),
    phrase(:main, `Last one: {next}.`, "last before 19:00", priority: 2),
  ]
  alone: (Str, Seconds) = ("Last one: Moles.", 4.01)
  greeted: (Str, Seconds) = ("Hello! Last one: Moles.", 4.01)
  expect week_of(gaps, phrases, made([alone])).said() == ["Hello! Last one: Moles."]
  expect week_of(gaps, phrases, made([greeted])).said() == ["Last one: Moles."]
  expect week_of(gaps, phrases, made([alone, greeted])).said() == ["Hello! Here's Moles."]
}

test "a gap is filled if each phrase ran long alone, but they fit together" {
  phrases = [phrase(:hello, "Hello!"), phrase(:main, `Here's {next}.`)]
  library = made([("Hello!", 3.5), ("Here's Pip.", 4)])
  expect week_of([gap_at(0, "17:00", 3)], phrases, library).said() == ["Hello! Here's Pip."]
  expect week_of([gap_at(0, "17:00", 2.99)], phrases, library).said() == ["too_short(3.50)"]
}

fn three_parts() -> List<Phrase> {
  [phrase(:hello, "Hello!"), phrase(:main, `Here's {next}.`), phrase(:goodbye, "Enjoy!")]
}

test "a made recording is preferred, if its words make a line that's true in that voice" {
  gaps = [gap_at(0, "17:00", 9)]
  expect week_of(gaps, three_parts(), made([("Here's Pip.", 1)])).said() == ["Here's Pip."]

  unsuitable = each(
    made([("Here's Pip.", 2)], voice: "Tom"),
    made([("Here's Moles.", 2)]),
    made([("Here's Pip. Bye!", 3)]),
    made([("Enjoy! Here's Pip.", 3)]),
    made([("Hello! Enjoy!", 3)]),
  )
  expect week_of(gaps, three_parts(), unsuitable).said() == ["Hello! Here's Pip. Enjoy!"]
}

test "a made recording suits a gap however its words divide into phrases" {
  phrases = [
    phrase(:hello, "Hello!"),
    phrase(:hello, "Hello! Hello!"),
    phrase(:main, `Hello! Here's {next}.`),
    phrase(:main, `Here's {next}. Enjoy!`),
    phrase(:goodbye, "Bye!"),
  ]
  words = each("Hello! Hello! Here's Pip.", "Hello! Hello! Here's Pip. Enjoy!")
  expect week_of([gap_at(0, "17:00", 9)], phrases, made([(words, 5)])).said() == [words]
}

test "of made recordings, one that fills half the gap is played, or else the longest" {
  gaps = [gap_at(0, "17:00", 7.01), gap_at(0, "18:00", 7.01)]
  phrases = two_ways() + [phrase(:main, `Now it's {next}.`)]
  library = made([("Up next, Pip.", 3.4), ("Here's Pip.", 3.5), ("Now it's Pip.", 1)])
  expect week_of(gaps, phrases, library).said(rest: 0h) == ["Here's Pip.", "Here's Pip."]

  // Those that fill half take turns, and the longer has no advantage.
  halves = made([("Up next, Pip.", 7), ("Here's Pip.", 3.51), ("Now it's Pip.", 3.5)])
  expect week_of(gaps, phrases, halves).said(rest: 0h).sorted() == ["Here's Pip.", "Up next, Pip."]
}

test "a new line is written before a made recording is repeated early" {
  gaps = [gap_at(0, "17:00", 9), gap_at(0, "18:00", 9)]
  library = made([("Here's Pip.", 2)])
  expect week_of(gaps, two_ways(), library).said(rest: 61m) == ["Here's Pip.", "Up next, Pip."]
  expect week_of(gaps, two_ways(), library).said(rest: 60m) == ["Here's Pip.", "Here's Pip."]
  expect week_of(gaps, two_ways()[1..], library).said() == ["Here's Pip.", "Here's Pip."]
}

test "a gap keeps its recording, though it hasn't had its rest and a made one would do" {
  gaps = [gap_at(0, "17:00", 9), gap_at(0, "18:00", 9)]
  played = [("17:00", "Here's Pip."), ("18:00", "Here's Pip.")]
  expect week_of(gaps, two_ways(), made([("Up next, Pip.", 5)]), played: played).said()
    == ["Here's Pip.", "Here's Pip."]
}

test "a gap keeps its recording though the words now divide into other phrases" {
  phrases = [phrase(:hello, "Hello! Here's"), phrase(:main, `{next}.`), phrase(:goodbye, "Enjoy!")]
  expect week_of([gap_at(0, "17:00", 9)], phrases, played: [("17:00", "Hello! Here's Pip.")]).said()
    == ["Hello! Here's Pip."]
}

test "a gap loses its recording if it's untrue, too long, in another voice or outranked" {
  played = [("17:00", "Up next, Pip.")]
  phrases = two_ways().reversed()
  gap = gap_at(0, "17:00", 3)
  expect week_of([gap], phrases, played: played).said() == ["Up next, Pip."]
  expect week_of([gap], phrases, played: [("17:00", "Up next, Moles.")]).said() == ["Here's Pip."]
  expect week_of([gap_at(0, "17:00", 2.99)], phrases, played: played).said() == ["Here's Pip."]
  expect week_of([gap], phrases, made([("Up next, Pip.", 3.01)]), played: played).said()
    == ["Here's Pip."]
  expect week_of([gap_at(0, "17:00", 3, voice: "Tom")], phrases, played: played).said()
    == ["Here's Pip."]

  // A phrase outranks it only if some line with that phrase fits.
  urgent = phrases + [phrase(:hello, "Welcome!", priority: 1)]
  expect week_of([gap], urgent, played: played).said() == ["Welcome! Here's Pip."]
  expect week_of(
    [gap],
    urgent,
    made([("Welcome!", 4), ("Welcome! Here's Pip.", 4)]),
    played: played,
  ).said() == ["Up next, Pip."]
}

test "a kept recording counts for rest and reuse, even at a longer and earlier gap" {
  gaps = [gap_at(0, "17:00", 9), gap_at(0, "18:00", 3)]
  expect week_of(gaps, two_ways(), played: [("18:00", "Up next, Pip.")]).said()
    == ["Here's Pip.", "Up next, Pip."]
  expect week_of(gaps, two_ways(), played: [("18:00", "Here's Pip.")]).said(rest: 1h)
    == ["Here's Pip.", "Here's Pip."]
}

test "a pinned gap says its phrase alone, whatever its part, priority or rest" {
  gaps = [gap_at(0, "17:00", 9), gap_at(0, "18:00", 9)]
  phrases = three_parts() + [phrase(:main, "Stay with us!", priority: 2)]
  (pattern, words) = each(("Hello!", "Hello!"), (`Here's {next}.`, "Here's Pip."))
  week = week_of(gaps, phrases, pinned: [("17:00", pattern), ("18:00", pattern)])
  expect week.said() == [words, words]
  expect Week { ..week, library: made([("Stay with us!", 5)]) }.said() == [words, words]
}

test "a pinned link counts for rest and reuse, even at a longer and earlier gap" {
  gaps = [gap_at(0, "17:00", 9), gap_at(0, "18:00", 3)]
  expect week_of(gaps, two_ways(), pinned: [("18:00", `Up next, {next}.`)]).said()
    == ["Here's Pip.", "Up next, Pip."]
  expect week_of(gaps, two_ways(), pinned: [("18:00", `Here's {next}.`)]).said(rest: 1h)
    == ["Here's Pip.", "Here's Pip."]
}

test "another gap doesn't reuse a pinned link that's outranked there" {
  gaps = [gap_at(0, "17:00", 9), gap_at(0, "18:00", 9, :plus1)]
  expect week_of(gaps, three_parts(), pinned: [("17:00", "Hello!")]).said()
    == ["Hello!", "Hello! Here's Pip. Enjoy!"]
}

test "a pin holds only if its estimate and its measured length both fit" {
  (seconds, measured, needed): (Seconds, Seconds, Seconds?) =
    each((3, 3, none), (2.99, 1, 3), (3.5, 3.5, none), (3.49, 3.5, 3.5), (2, 3.5, 3.5))
  gap = gap_at(0, "17:00", seconds)
  library = made([("Up next, Pip.", measured)])
  week = week_of([gap], two_ways(), library, pinned: [("17:00", `Up next, {next}.`)])
  if needed is some(length) {
    expect pin_at(week, gap) == :too_long(length) and week.said() == ["Here's Pip."]
  } else {
    expect pin_at(week, gap) is :held(_) and week.said() == ["Up next, Pip."]
  }
}

test "a pin isn't said where a condition doesn't hold or a blank can't be filled" {
  untrue =
    each(phrase(:main, "Last one before bed!", "last before 19:00"), phrase(:recap, `{previous}!`))
  gap = gap_at(0, "17:00", each(2, 9))
  week =
    week_of([gap], [untrue, phrase(:main, `Here's {next}.`)], pinned: [("17:00", untrue.pattern)])
  expect pin_at(week, gap) == :untrue and week.said() == ["Here's Pip."]
}

test "if several phrases have the pinned words, it's enough that one is true" {
  phrases = two_ways() + [phrase(:hello, "Hi!", "morning"), phrase(:goodbye, "Hi!", "afternoon")]
  expect week_of([gap_at(0, "17:00", 9)], phrases, pinned: [("17:00", "Hi!")]).said() == ["Hi!"]
}

test "a pin comes before an earlier recording, which is kept if the pin is dropped" {
  phrases = two_ways() + [phrase(:hello, "Hi!"), phrase(:hello, "Morning!", "morning")]
  (pattern, words) =
    each(("Hi!", "Hi!"), ("Morning!", "Here's Pip."), (`Up next, {next}.`, "Here's Pip."))
  week = week_of(
    [gap_at(0, "17:00", 9)],
    phrases,
    made([("Up next, Pip.", 9.01)]),
    played: [("17:00", "Here's Pip.")],
    pinned: [("17:00", pattern)],
  )
  expect week.said() == [words]
}

// Lists every line that could fill the gap, by trying each choice of phrases.
fn possible_lines(week: Week, gap: Gap) -> List<Text> {
  fits = week.true_sayings(gap).filter(saying => takes_no_longer(saying.text, gap))
  top = fits.map(saying => saying.priority).max() else return []
  needs_main = fits.any(saying => saying.priority == top and saying.part == :main)

  var drafts: List<(Text, Bool)> = [("", false)]
  for part in phrases.Part.all {
    for (text, has_lead) in copy drafts {
      for saying in fits.filter(each => each.part == part) {
        if text.contains(saying.text) { continue }
        is_lead = saying.priority == top and (part == :main or not needs_main)
        drafts.push(("{text} {saying.text}", has_lead or is_lead))
      }
    }
  }

  drafts
    .filter(((text, has_lead)) => has_lead and takes_no_longer(text, gap))
    .map(draft => draft.0[1..] + "")
}

fn takes_no_longer(text: Str, gap: Gap) -> Bool { text.words().count() * 100 <= gap.seconds.units }

fn phrase_book() -> List<Phrase> {
  [
    phrase(:hello, "Hello!"),
    phrase(:hello, "Good evening!", "evening"),
    phrase(:recap, `That was {previous}.`),
    phrase(:recap, `{previous} is back tomorrow.`, "previous back tomorrow", priority: 1),
    phrase(:main, `Here's {next}.`),
    phrase(:main, `First {next} and then {then}.`),
    phrase(:goodbye, "Then bed!", "last before 19:00", priority: 2),
    phrase(:goodbye, "Enjoy!"),
    // The same words are in several parts, depending on the time.
    phrase(:hello, "Enjoy!", "before 18:30"),
    phrase(:main, "Hello!", "from 18:00"),
    phrase(:goodbye, "Hello!", "from 19:00", priority: 1),
    phrase(:recap, `Here's {previous}.`),
  ]
}

data Draw { is_second_title: Bool, is_second_voice: Bool, seconds: [ShortLength; 2] }
type ShortLength = Int where 0 <= it <= 12
type RestHours = Int where 0 <= it <= 30

// Makes two evenings of half-hour programmes, with a gap before each on both feeds.
fn drawn_week(draws: [Draw; 12], is_left_out: [Bool; 12]) -> Week {
  var shows = Schedule.new(), gaps = List<Gap>(), kept = List<Phrase>()
  for index, draw in draws {
    title = if draw.is_second_title { "Moles" } else { "Pip" }
    voice = timing.Voice { name: if draw.is_second_voice { "Tom" } else { "Maya" }, pace: 60 }
    for feed in schedule.Feed.all {
      at = samples.on(index / 6, "17:00") + index % 6 * 30 + feed.delay
      shows.add(schedule.Show { feed, start: at, end: at + 30, title })
      gaps.push(Gap {
        feed,
        at,
        seconds: timing.Hundredths.units(draw.seconds[Int(feed)] * 100),
        voice,
      })
    }
  }

  for index, each in phrase_book() {
    if not is_left_out[index] { kept.push(each) }
  }

  Week { schedule: shows, gaps, phrases: kept }
}

test "nothing new is recorded if a recording would do, and nothing is repeated early if a new line would" (
  draws: [Draw; 12],
  is_left_out: [Bool; 12],
  hours: RestHours,
) {
  week = drawn_week(draws, is_left_out)
  links = plan(week, 1h * hours).sorted_by(link => (-link.gap.seconds.units, link.gap.at))
  for done, link in links {
    gap = link.gap
    possible = possible_lines(week, gap)
    expect (link.outcome is :unfilled(_)) == possible.is_empty()
    if possible.is_empty() { continue }

    earlier = links[..done].filter(other => other.gap.voice == gap.voice)
    rested = possible.filter(text => not earlier.any(other => {
      words_of(other) == text
        and other.gap.feed == gap.feed
        and (other.gap.at - gap.at).abs() < hours * 60
    }))

    reusable = rested.filter(text => earlier.any(other => words_of(other) == text))
    best = if not reusable.is_empty() {
      reusable
    } else if not rested.is_empty() {
      rested
    } else {
      possible
    }

    expect best.has(words_of(link))
  }
}
