// The things that a link can claim, and whether each is true at a gap.
import ./clock { Face, Minute, TimeOfDay, Weekday, day_number }
import ./schedule { Feed, Schedule, Show }

// The programmes that a link can talk about.
pub type Role =
  | previous        // has just ended
  | next            // is about to start
  | then            // follows straight after the next
  | repeat          // the previous programme's first showing tomorrow
  | first_tomorrow  // opens tomorrow, unless the feed is on air through midnight

pub type Fact =
  | exists(Role)
  | titled(Role, Text)
  | starts_at(Role, Face)
  | back_tomorrow(Role)
  | time_is(Face)
  | days(first: Weekday, last: Weekday)
  | between(from: TimeOfDay, until: TimeOfDay)
  | last_before(TimeOfDay)
  | opening
  | closing
  | pausing  // going off air, until later today
  | on_tomorrow

spec fn is_tomorrow(show: Show, feed: Feed, at: Minute) -> Bool {
  show.feed == feed and day_number(show.start) == day_number(at) + 1
}

// Returns whether the feed is off air just before this time, and has been all day.
spec fn is_yet_to_open(shows: [Show], feed: Feed, at: Minute) -> Bool {
  (not any show in shows { show.feed == feed and show.end == at })
    and not any show in shows { show.feed == feed and day_number(at) * 1440 < show.end <= at }
}

// Returns whether it's before 04:00 on the first date on which any programme starts, on either
// feed. The schedule can't show whether a feed is still on from the night before then.
spec fn is_first_night(shows: [Show], at: Minute) -> Bool {
  at < day_number(at) * 1440 + 4 * 60
    and not any show in shows { day_number(show.start) < day_number(at) }
}

// Returns whether the schedule reaches this day, so that it can tell what isn't on. What spills
// past midnight from the evening before doesn't count.
spec fn is_day_listed(shows: [Show], feed: Feed, at: Minute) -> Bool {
  any show in shows {
    show.feed == feed and show.start - feed.delay >= day_number(at) * 1440
  }
}

spec fn has_role(show: Show, role: Role, shows: [Show], feed: Feed, at: Minute) -> Bool {
  show.feed == feed and match role {
    :previous => show.end == at
    :next => show.start == at
    :then => any next in shows {
      next.feed == feed and next.start == at and next.end == show.start
    }
    :repeat => is_tomorrow(show, feed, at)
      and (any last in shows {
        last.feed == feed and last.end == at and last.title == show.title
      })
      and every other in shows {
        if is_tomorrow(other, feed, at) and other.title == show.title { show.start <= other.start }
      }
    :first_tomorrow => is_tomorrow(show, feed, at) and is_yet_to_open(shows, feed, show.start)
  }
}

// The programme that has this role, in terms of the whole schedule.
pub spec fn show_with(role: Role, shows: [Show], feed: Feed, at: Minute) -> Show? {
  shows.first_where(show => has_role(show, role, shows, feed, at))
}

// What each fact means, in terms of the whole schedule.
pub spec fn is_true(fact: Fact, shows: [Show], feed: Feed, at: Minute) -> Bool {
  midnight = day_number(at) * 1440
  match fact {
    :exists(role) => any show in shows { has_role(show, role, shows, feed, at) }
    :titled(role, title) => any show in shows {
      has_role(show, role, shows, feed, at) and show.title == title
    }
    :starts_at(role, face) => any show in shows {
      has_role(show, role, shows, feed, at) and show.start.floor_mod(720) == face
    }
    :back_tomorrow(role) => any show in shows {
      has_role(show, role, shows, feed, at)
        and any again in shows { is_tomorrow(again, feed, at) and again.title == show.title }
    }
    :time_is(face) => at.floor_mod(720) == face
    :days(first, last) => first <= clock.weekday(at) <= last
    :between(from, until) => midnight + from <= at < midnight + until
    :last_before(bedtime) => is_day_listed(shows, feed, at)
      and (any show in shows {
        show.feed == feed and show.start == at and show.end <= midnight + bedtime
      })
      and not any show in shows { show.feed == feed and at < show.start < midnight + bedtime }
    :opening => (any show in shows { show.feed == feed and show.start == at })
      and is_yet_to_open(shows, feed, at)
      and not is_first_night(shows, at)
    :closing => is_day_listed(shows, feed, at)
      and (any show in shows { show.feed == feed and show.end == at })
      and not any show in shows { show.feed == feed and at <= show.start < midnight + 1440 }
    :pausing => (any show in shows { show.feed == feed and show.end == at })
      and (not any show in shows { show.feed == feed and show.start == at })
      and any show in shows { show.feed == feed and at < show.start < midnight + 1440 }
    :on_tomorrow => any show in shows { is_tomorrow(show, feed, at) }
  }
}

// A child who is told "last one before bedtime" never hears it again on that feed that day.
pub proof fn only_one_is_last(
  bedtime: TimeOfDay,
  shows: [Show],
  feed: Feed,
  at: Minute,
  later: Minute,
) {
  require at < later and day_number(at) == day_number(later)
  require is_true(:last_before(bedtime), shows, feed, at)
  claim not is_true(:last_before(bedtime), shows, feed, later)
}

spec fn is_off_air(schedule: Schedule, feed: Feed, from: Int, until: Int) -> Bool {
  every show in schedule.shows {
    if show.feed == feed { show.end <= from or until <= show.start }
  }
}

// A child is welcomed to the day only if there has been nothing to watch yet, and always is if the
// feed comes on air then, unless that's before 04:00 on the first date.
pub proof fn opening_is_first(schedule: Schedule, show: Show) {
  require schedule.shows.has(show)
  claim is_true(:opening, schedule.shows, show.feed, show.start)
    == (is_off_air(schedule, show.feed, day_number(show.start) * 1440, show.start)
      and is_off_air(schedule, show.feed, show.start - 1, show.start)
      and (show.start.floor_mod(1440) >= 4 * 60
        or any other in schedule.shows { other.start < day_number(show.start) * 1440 }))
}

// A child who is told when tomorrow opens, or with what, finds the feed coming on air then, and has
// missed nothing that day. If the feed does open so, that can always be said.
pub proof fn tomorrow_opens_as_told(schedule: Schedule, show: Show, at: Minute) {
  require schedule.shows.has(show)
  claim has_role(show, :first_tomorrow, schedule.shows, show.feed, at)
    == (day_number(show.start) == day_number(at) + 1
      and is_off_air(schedule, show.feed, day_number(show.start) * 1440, show.start)
      and is_off_air(schedule, show.feed, show.start - 1, show.start))
}

// A child who is told "that's all for today" misses nothing by switching off.
pub proof fn nothing_follows_closing(schedule: Schedule, feed: Feed, at: Minute) {
  require is_true(:closing, schedule.shows, feed, at)
  claim is_off_air(schedule, feed, at, (day_number(at) + 1) * 1440)
}

// The channel goes on after the last day that's listed. Whatever it shows then, a child has been
// told the truth. The facts about a role cover the blanks too.
pub proof fn stays_true_whatever_follows(
  fact: Fact,
  listed: [Show],
  last_day: Int,
  shown: [Show],
  feed: Feed,
  at: Minute,
) {
  require every show in listed { shown.has(show) }
  require every show in shown {
    listed.has(show) == (show.start - show.feed.delay < (last_day + 1) * 1440)
  }

  require is_true(fact, listed, feed, at)
  claim is_true(fact, shown, feed, at)
}

// The channel was on before the first day that's listed, too. Whatever it showed then, if that was
// over before 04:00, a child is welcomed only to a feed that really is coming on air.
pub proof fn opens_whatever_came_before(
  listed: [Show],
  first_day: Int,
  shown: Schedule,
  feed: Feed,
  at: Minute,
) {
  require every show in listed { first_day <= day_number(show.start) }
  require every show in shown.shows { listed.has(show) or show.end < first_day * 1440 + 4 * 60 }

  require every show in listed { shown.shows.has(show) }
  require is_true(:opening, listed, feed, at)
  claim is_off_air(shown, feed, at - 1, at)
}

fn shows_tomorrow(schedule: Schedule, feed: Feed, at: Minute) -> List<Show> {
  schedule.shows.filter(show => show.feed == feed and day_number(show.start) == day_number(at) + 1)
}

fn find_show(role: Role, schedule: Schedule, feed: Feed, at: Minute) -> Show? {
  claim if result is some(show) { schedule.shows.has(show) }
  claim every show in schedule.shows {
    has_role(show, role, schedule.shows, feed, at) == (result == show)
  }

  claim result == show_with(role, schedule.shows, feed, at)

  match role {
    :previous => schedule.ending(feed, at)
    :next => schedule.starting(feed, at)
    :then => schedule.starting(feed, (try schedule.starting(feed, at)).end)
    :repeat => {
      previous = try schedule.ending(feed, at)
      repeats = shows_tomorrow(schedule, feed, at).filter(show => show.title == previous.title)
      repeats.min_by(show => show.start)
    }
    :first_tomorrow => {
      tomorrow = shows_tomorrow(schedule, feed, at)
      first = try tomorrow.min_by(show => show.start)
      midnight = day_number(first.start) * clock.day
      runs_on = schedule.shows.any(show => {
        show.feed == feed
          and show.start < midnight
          and (show.end > midnight or show.end == first.start)
      })

      if runs_on { none } else { first }
    }
  }
}

// The part of the schedule that matters at one gap. It's found once, and asked about many times.
pub type Situation {
  pub readonly shows: ProofOnly<List<Show>>,
  pub readonly feed: Feed,
  pub readonly at: Minute,
  previous: Show?,
  next: Show?,
  then: Show?,
  repeat: Show?,
  first_tomorrow: Show?,
  ended_today: List<Show>,
  later_today: List<Show>,
  tomorrow: List<Show>,
  is_day_listed: Bool,
  is_first_night: Bool,
}

// Returns whether it gives the same answers as the whole schedule would.
pub spec fn Situation.is_faithful(self) -> Bool {
  (every role: Role { @show(role) == show_with(role, @shows, @feed, @at) })
    and every fact: Fact { @holds(fact) == is_true(fact, @shows, @feed, @at) }
}

pub fn Situation.new(schedule: Schedule, feed: Feed, at: Minute) -> Situation {
  claim result.shows == schedule.shows and result.feed == feed and result.at == at
  claim every role: Role {
    result.show(role) == show_with(role, schedule.shows, feed, at)
  }

  claim every fact: Fact {
    result.holds(fact) == is_true(fact, schedule.shows, feed, at)
  }

  today = day_number(at)
  Situation {
    shows: proof_only(schedule.shows),
    feed,
    at,
    previous: find_show(:previous, schedule, feed, at),
    next: find_show(:next, schedule, feed, at),
    then: find_show(:then, schedule, feed, at),
    repeat: find_show(:repeat, schedule, feed, at),
    first_tomorrow: find_show(:first_tomorrow, schedule, feed, at),
    ended_today: schedule.shows.filter(show => {
      show.feed == feed and today * clock.day < show.end <= at
    }),
    later_today: schedule.shows.filter(show => {
      show.feed == feed and show.start > at and day_number(show.start) == today
    }),
    tomorrow: shows_tomorrow(schedule, feed, at),
    is_day_listed: schedule.shows.any(show => {
      show.feed == feed and show.start >= today * clock.day + feed.delay
    }),
    is_first_night: clock.time_of_day(at) < 4 * clock.hour
      and schedule.shows.all(show => show.start >= today * clock.day),
  }
}

pub fn Situation.show(self, role: Role) -> read Show? {
  match role {
    :previous => @previous
    :next => @next
    :then => @then
    :repeat => @repeat
    :first_tomorrow => @first_tomorrow
  }
}

pub fn Situation.holds(self, fact: Fact) -> Bool {
  match fact {
    :exists(role) => @show(role) is not none
    :titled(role, title) => @show(role) is some(show) and show.title == title
    :starts_at(role, face) => @show(role) is some(show) and clock.face(show.start) == face
    :back_tomorrow(role) =>
      @show(role) is some(show) and @tomorrow.any(again => again.title == show.title)
    :time_is(face) => clock.face(@at) == face
    :days(first, last) => first <= clock.weekday(@at) <= last
    :between(from, until) => from <= clock.time_of_day(@at) < until
    :last_before(bedtime) => @is_day_listed
      and @next is some(show)
      and clock.time_of_day(@at) + (show.end - show.start) <= bedtime
      and @later_today.all(later => clock.time_of_day(later.start) >= bedtime)
    :opening =>
      @next is not none and @previous is none and @ended_today.is_empty() and not @is_first_night
    :closing =>
      @is_day_listed and @previous is not none and @next is none and @later_today.is_empty()
    :pausing => @previous is not none and @next is none and not @later_today.is_empty()
    :on_tomorrow => not @tomorrow.is_empty()
  }
}
