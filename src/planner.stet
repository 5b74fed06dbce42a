// Decides what's said in every gap of the week.
import ./history { History }
import ./lines { Line }
import ./links { Link, Unfilled, outranks, played_in }
import ./phrases { Saying }
import ./recordings { Recording }
import ./timing { Gap, Seconds }
import ./week { Week }

// What comes of a gap's pin. If it's untrue or too long, the gap is planned as if it had none.
pub type Pin = absent | held(Line) | untrue | too_long(needed: Seconds)

// Several phrases can have the pinned words, with different conditions. Any that's true will do.
pub fn pin_at(week: Week, gap: Gap) -> Pin {
  claim (result is :absent) == not week.pins.has((gap.feed, gap.at))
  claim (result is :held(_)) == week.is_pinned(gap)
  claim match result {
    :held(line) =>
      week.is_just_pin(gap, line) and Link { gap, outcome: :filled(line) }.is_right(week)
    :too_long(needed) => needed > gap.seconds and any saying in week.true_sayings(gap) {
      week.is_pin_for(gap, saying) and needed == week.seconds_needed(gap.voice, saying.text)
    }
    :absent | :untrue => every saying in week.true_sayings(gap) { not week.is_pin_for(gap, saying) }
  }

  pattern = week.pins.get((gap.feed, gap.at)) else return :absent
  sayings = week.true_sayings(gap).filter(saying => saying.pattern == pattern)
  saying = sayings.min_by(each => week.seconds_needed(gap.voice, each.text)) else return :untrue
  alone = Line.of(saying)
  if week.fits(gap, alone.text()) { return :held(alone) }
  :too_long(week.seconds_needed(gap.voice, saying.text))
}

fn why_unfilled(week: Week, gap: Gap) -> Unfilled {
  needs = week.true_sayings(gap).map(saying => week.seconds_needed(gap.voice, saying.text))
  :too_short(needs.min() else return :nothing_true)
}

// Given the offers that `choices_at` finds, this is README.md's "suits": the line is made of true
// phrases, by the rules of parts and priority, and it fits.
spec fn suits(line: Line, gap: Gap, offers: [Saying], week: Week) -> Bool {
  line.is_draft_for(gap, offers) and line.has_lead(offers) and week.fits(gap, line.text())
}

// What a gap can say. The offers are in order of preference, and `fallback` is a line that suits.
data Choices { offers: List<Saying>, fallback: Line }

spec fn Choices.are_usable(self, gap: Gap, week: Week) -> Bool {
  suits(@fallback, gap, @offers, week)
    and every offer in @offers { gap.has_room_for(Line.of(offer).text()) }
}

// Returns none if no true line fits. A phrase whose take ran long can still be part of another
// line, so it gives way to a lower rank only if all of those are too long as well.
fn choices_at(week: Week, gap: Gap, history: History) -> Choices? {
  claim match result {
    some(choices) => choices.are_usable(gap, week) and every line: Line {
      if suits(line, gap, choices.offers, week) {
        Link { gap, outcome: :filled(line) }.is_right(week)
      }
    }
    none => every saying in week.true_sayings(gap) { not week.fits(gap, Line.of(saying).text()) }
  }

  var offers = week.true_sayings(gap).filter(saying => gap.has_room_for(Line.of(saying).text()))
  offers.sort_by(saying => (saying.rank(), -history.phrase_distance(gap, saying).seconds()))
  for first in 0..offers.size {
    invariant every offer in offers[..first] { not week.fits(gap, Line.of(offer).text()) }

    fallback = fallback_line(gap, offers[first..], week) else continue
    prove every other in week.true_sayings(gap) {
      if week.fits(gap, Line.of(other).text()) { offers[first..].has(other) }
    }

    prove every other in offers[first..] { not outranks(other, offers[first]) }
    return Choices { offers: offers.split_off(first), fallback }
  }

  none
}

// Returns the first offer alone if that fits, or else any line that suits.
fn fallback_line(gap: Gap, offers: [Saying], week: Week) -> Line? {
  proved require offers.size > 0
  proved require every offer in offers { gap.has_room_for(Line.of(offer).text()) }
  claim match result {
    some(line) => suits(line, gap, offers, week)
    none => not week.fits(gap, Line.of(offers[0]).text())
  }

  alone = Line.of(offers[0])
  if week.fits(gap, alone.text()) { return alone }
  lines.compose(gap, offers, line => week.fits(gap, line.text()))
}

// One gap's turn to be filled. `history` has the lines of the gaps that went before it.
data Turn { week: read Week, gap: read Gap, history: read History, rest: Duration }

fn Turn.fill(self) -> Link {
  claim result.gap == @gap and result.is_right(@week)

  choices = choices_at(@week, @gap, @history)
    else return Link { gap: @gap, outcome: :unfilled(why_unfilled(@week, @gap)) }
  Link { gap: @gap, outcome: :filled(@choose(choices)) }
}

// Reuses a recording that has had its rest, a made one if it can, or else writes a new one. If
// there's no new line to write, an early repeat is better than silence.
fn Turn.choose(self, choices: Choices) -> Line {
  proved require choices.are_usable(@gap, @week)
  claim suits(result, @gap, choices.offers, @week)

  if @made_line(choices.offers) is some(line) { return line }

  reusable = @history.reusable(@gap, choices.offers).filter(line => @fits(line))
  rested = reusable.filter(line => @is_rested(line))
  rested.max_by(line => @freshness(line))
    else @write_line(choices.offers)
    else reusable.max_by(line => @history.line_distance(@gap, line))
    else choices.fallback
}

// Returns a made recording that has had its rest: one that fills half the gap, or else the longest.
fn Turn.made_line(self, offers: [Saying]) -> Line? {
  claim if result is some(line) { suits(line, @gap, offers, @week) }

  library = @week.library
  lines
    .search(@gap, offers, start => library.has_start(@gap.voice, start))
    .filter(line => library.is_made(@recording_of(line)))
    .filter(line => @is_playable(line))
    .max_by(line => {
      length = library.measured.get(@recording_of(line)) else panic("it's made")

      // All that fill half the gap are equally good.
      (min(length.units, @gap.seconds.units.ceil_div(2)), @freshness(line))
    })
}

// A new line leaves out a greeting or another extra that its feed hears within this time.
const extras_rest = 30m

// Returns a line that this feed hasn't just heard, and if it can, one without extras that it has.
fn Turn.write_line(self, offers: [Saying]) -> Line? {
  proved require every offer in offers { @gap.has_room_for(Line.of(offer).text()) }
  claim if result is some(line) { suits(line, @gap, offers, @week) }

  fresh = offers.filter(saying => {
    is_extra = saying.part != :main and saying.rank() != offers[0].rank()
    not is_extra or @history.phrase_distance(@gap, saying) >= extras_rest
  })

  lines.compose(@gap, fresh, line => @is_playable(line))
    else lines.compose(@gap, offers, line => @is_playable(line))
}

fn Turn.fits(self, line: Line) -> Bool { @week.fits(@gap, line.text()) }

fn Turn.is_rested(self, line: Line) -> Bool { @history.line_distance(@gap, line) >= @rest }

fn Turn.is_playable(self, line: Line) -> Bool { @is_rested(line) and @fits(line) }

// This is greater for a line whose phrases the feed has gone longer without.
fn Turn.freshness(self, line: Line) -> List<Duration> {
  line.sayings.map(saying => @history.phrase_distance(@gap, saying)).sorted()
}

fn Turn.recording_of(self, line: Line) -> Recording {
  Recording { voice: @gap.voice.name, text: line.text() }
}

// Returns the gap's earlier recording as a line of this week's phrases, if it still suits the gap.
fn kept_line(week: Week, gap: Gap) -> Line? {
  claim if result is some(line) {
    Link { gap, outcome: :filled(line) }.is_right(week)
      and week.earlier.played.get((gap.feed, gap.at)) is some(some(before))
      and before.voice == gap.voice.name
      and before.text == line.text()
  }

  recording = try try week.earlier.played.get((gap.feed, gap.at))
  if recording.voice != gap.voice.name or not week.fits(gap, recording.text) { return none }

  // A history only orders the offers of one rank, which can't change what suits. An empty one keeps
  // this line from depending on the other gaps.
  choices = try choices_at(week, gap, History.new())
  lines
    .search(gap, choices.offers, start => recording.text.starts_with(start))
    .first_where(line => line.text() == recording.text)
}

// Returns the line for a gap that's pinned or kept, which doesn't depend on the other gaps.
fn settled_line(week: Week, gap: Gap) -> Line? {
  if pin_at(week, gap) is :held(line) { line } else { kept_line(week, gap) }
}

// Returns the links in the order that they're played, one feed after the other. `rest` is how
// long a feed should go before it plays a recording again.
pub fn plan(week: Week, rest: Duration) -> List<Link> {
  claim every gap: Gap {
    result.count(link => link.gap == gap) == week.gaps.count(other => other == gap)
  }

  claim every link in result { link.is_right(week) }

  // No take runs into the next programme.
  claim every link in result {
    every recording, seconds in week.library.measured {
      if played_in(link) == recording { seconds <= link.gap.seconds }
    }
  }

  // Nor does one whose length is known only from the earlier list, whichever gap it's in now.
  claim every link in result {
    every recording, seconds in week.earlier.lengths {
      if played_in(link) == recording and not week.library.is_made(recording) {
        seconds <= link.gap.seconds
      }
    }
  }

  // A pin that's true and fits is said alone, whatever the earlier list and the other gaps have.
  claim every link in result {
    if week.is_pinned(link.gap) {
      link.outcome is :filled(line) and week.is_just_pin(link.gap, line)
    }
  }

  // Whatever happens in the other gaps, one that's found to suit its earlier recording keeps it.
  claim every link in result {
    if not week.is_pinned(link.gap) and kept_line(week, link.gap) is some(line) {
      link.outcome == :filled(line)
    }
  }

  // The longest gaps go first, or they'd reuse the few words that were written for short ones.
  gaps = week.gaps.sorted_by(gap => (-gap.seconds.units, gap.at, Int(gap.feed)))
  settled = gaps.map(gap => settled_line(week, gap))
  var links = List<Link>(), history = History.new()
  for index, gap in gaps {
    if settled[index] is some(line) { history.add(gap, line) }
  }

  for done, gap in gaps {
    invariant every each: Gap {
      links.count(link => link.gap == each) == gaps[..done].count(other => other == each)
    }

    if settled[done] is some(line) {
      links.push(Link { gap, outcome: :filled(line) })
      continue
    }

    link = Turn { week, gap, history, rest }.fill()
    if link.outcome is :filled(line) { history.add(gap, line) }
    links.push(link)
  }

  links.sorted_by(link => (Int(link.gap.feed), link.gap.at))
}
