// Decides what's said in every gap of the week.
import ./facts { Situation }
import ./history { History }
import ./library { Library }
import ./lines { Line }
import ./phrases { Phrase, Saying }
import ./schedule { Schedule }
import ./timing { Gap, Seconds }

pub data Week {
  schedule: Schedule,
  gaps: List<Gap>,
  phrases: List<Phrase>,
  library: Library = Library.absent(),
}

pub type Unfilled = nothing_true | too_short(needed: Seconds)

pub type Outcome = filled(Line) | unfilled(Unfilled)

pub data Link { gap: Gap, outcome: Outcome }

pub fn Week.true_sayings(self, gap: Gap) -> List<Saying> {
  // Each is one of the producer's phrases that's true there, with the truth in its blanks.
  claim every saying in result {
    any phrase in @phrases {
      phrase.is_true(@schedule.shows, gap.feed, gap.at)
        and saying.is_filled_from(phrase, @schedule.shows, gap.feed, gap.at)
    }
  }

  // No phrase that's true is missed.
  claim every phrase in @phrases {
    if phrase.is_true(@schedule.shows, gap.feed, gap.at) {
      any saying in result {
        saying.is_filled_from(phrase, @schedule.shows, gap.feed, gap.at)
      }
    }
  }

  situation = Situation(@schedule, gap.feed, gap.at)
  @phrases.filter_map(phrase => phrase.say(situation))
}

// This doesn't use `rank`, so that a slip there can't change the rule too.
spec fn outranks(saying: Saying, other: Saying) -> Bool {
  saying.priority > other.priority
    or (saying.priority == other.priority and saying.part == :main and other.part != :main)
}

// A line is made of phrases that are true at its gap, and fits it. No true phrase that would fit
// outranks all of them. A gap is unfilled only if no true phrase would fit.
pub spec fn Link.is_right(self, week: Week) -> Bool {
  opaque
  match @outcome {
    :filled(line) => line.suits(@gap, week.true_sayings(@gap)) and any lead in line.sayings {
      every other in week.true_sayings(@gap) {
        if @gap.has_room_for(Line.of(other).text()) { not outranks(other, lead) }
      }
    }
    :unfilled(_) => every saying in week.true_sayings(@gap) {
      not @gap.has_room_for(Line.of(saying).text())
    }
  }
}

fn why_unfilled(gap: Gap, sayings: [Saying]) -> Unfilled {
  :too_short(sayings.map(saying => gap.voice.length(saying.text)).min() else return :nothing_true)
}

// A new line leaves out a greeting or another extra that its feed hears within this time.
const extras_rest = 30m

// Returns a line that this feed hasn't just heard, and if it can, one without extras that it has.
fn write_line(gap: Gap, offers: [Saying], history: History, rest: Duration) -> Line? {
  proved require every offer in offers { gap.has_room_for(Line.of(offer).text()) }
  claim if result is some(line) { line.suits(gap, offers) and line.has_lead(offers) }

  fresh = offers.filter(saying => {
    is_extra = saying.part != :main and saying.rank() != offers[0].rank()
    not is_extra or history.phrase_distance(gap, saying) >= extras_rest
  })

  lines.compose(gap, fresh, line => history.line_distance(gap, line) >= rest)
    else lines.compose(gap, offers, line => history.line_distance(gap, line) >= rest)
}

// Reuses a recording that has had its rest, or else writes a new one. If there's no new line to
// write, an early repeat is better than silence. The offers have to be in order of preference.
fn choose(gap: Gap, offers: [Saying], history: History, rest: Duration) -> Line {
  proved require offers.size > 0
  proved require every offer in offers { gap.has_room_for(Line.of(offer).text()) }
  claim result.suits(gap, offers) and result.has_lead(offers)

  reusable = history.reusable(gap, offers)
  rested = reusable.filter(line => history.line_distance(gap, line) >= rest)
  rested.max_by(line => line.sayings.map(saying => history.phrase_distance(gap, saying)).sorted())
    else write_line(gap, offers, history, rest)
    else reusable.max_by(line => history.line_distance(gap, line))
    else Line.of(offers[0])
}

fn fill(week: Week, gap: Gap, history: History, rest: Duration) -> Link {
  claim result.gap == gap and result.is_right(week)

  sayings = week.true_sayings(gap)
  var offers = sayings.filter(saying => gap.has_room_for(Line.of(saying).text()))
  if offers.is_empty() {
    return Link { gap, outcome: :unfilled(why_unfilled(gap, sayings)) }
  }

  offers.sort_by(saying => (saying.rank(), -history.phrase_distance(gap, saying).seconds()))
  Link { gap, outcome: :filled(choose(gap, offers, history, rest)) }
}

// Returns the links in the order that they're played, one feed after the other. `rest` is how
// long a feed should go before it plays a recording again.
pub fn plan(week: Week, rest: Duration) -> List<Link> {
  claim every gap: Gap {
    result.count(link => link.gap == gap) == week.gaps.count(other => other == gap)
  }

  claim every link in result { link.is_right(week) }

  // The longest gaps go first, or they'd reuse the few words that were written for short ones.
  gaps = week.gaps.sorted_by(gap => (-gap.seconds.units, gap.at, Int(gap.feed)))
  var links = List<Link>(), history = History.new()
  for done, gap in gaps {
    invariant every each: Gap {
      links.count(link => link.gap == each) == gaps[..done].count(other => other == each)
    }

    link = fill(week, gap, history, rest)
    if link.outcome is :filled(line) { history.add(gap, line) }
    links.push(link)
  }

  links.sorted_by(link => (Int(link.gap.feed), link.gap.at))
}
