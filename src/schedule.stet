// What's on each feed, and when.
import ./clock { Minute }

pub table Feed | delay: Int {
  main         | 0
  plus1        | 60
}

// One showing of a programme. As in a listing, its times take in the gaps around it.
pub data Show { feed: Feed, start: Minute, end: Minute, title: Text } where start < end

pub fn Show.overlaps(self, other: Show) -> Bool {
  // There's a minute when both are on the same feed.
  claim result == (@feed == other.feed and max(@start, other.start) < min(@end, other.end))

  @feed == other.feed and @start < other.end and other.start < @end
}

// The shows of both feeds, in any order.
pub type Schedule { pub readonly shows: List<Show> = [] }
  // A feed shows one thing at a time.
  claim every a in @shows {
    every b in @shows {
      if a.overlaps(b) { a == b }
    }
  }

pub data Clash { earlier: Show }

pub fn Schedule.new() -> Schedule { Schedule {} }

pub fn Schedule.add(edit self, show: Show) {
  claim fails == (old @shows).any(other => other.overlaps(show))
  claim @shows == if succeeds { old @shows + [show] } else { old @shows }

  if @shows.first_where(other => other.overlaps(show)) is some(earlier) { fail Clash { earlier } }
  @shows.push(show)
}

pub fn Schedule.starting(self, feed: Feed, at: Minute) -> read Show? {
  @shows.first_where(show => show.feed == feed and show.start == at)
}

pub fn Schedule.ending(self, feed: Feed, at: Minute) -> read Show? {
  @shows.first_where(show => show.feed == feed and show.end == at)
}

// Returns whether a programme starts or ends then, which is where a gap can be.
pub fn Schedule.has_junction(self, feed: Feed, at: Minute) -> Bool {
  @starting(feed, at) is not none or @ending(feed, at) is not none
}
