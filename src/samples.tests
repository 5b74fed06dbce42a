// Helpers for writing schedules, phrases and recordings in tests.
import ./clock { Minute }
import ./library { Library }
import ./phrases { Part, Phrase }
import ./recordings { Recording }
import ./schedule { Feed, Schedule, Show }
import ./timing { Gap, Seconds, Voice }

// Day 0 is Monday 11 January 2027.
pub fn on(day: Int, time: Str) -> Minute {
  (20_829 + day) * 1440 + (clock.parse_time(time) else panic("that's a time"))
}

// Each row has a day, a start on the main feed, a length in minutes and a title.
pub fn on_both_feeds(rows: [(Int, Str, Int, Str)]) -> Schedule {
  var schedule = Schedule.new()
  for (day, time, minutes, title) in rows {
    for feed in Feed.all {
      start = on(day, time) + feed.delay
      schedule.add(Show { feed, start, end: start + minutes, title })
    }
  }

  schedule
}

pub fn phrase(part: Part, words: Str, when: Str = "", priority: Size = 0) -> Phrase {
  pieces = phrases.parse_words(words)
  Phrase { part, pattern: words, pieces, conditions: phrases.parse_conditions(when), priority }
}

// At this pace, a word takes a second.
pub fn gap_at(
  day: Int,
  time: Str,
  seconds: Seconds,
  feed: Feed = :main,
  voice: Str = "Maya",
) -> Gap {
  Gap { feed, at: on(day, time), seconds, voice: Voice { name: voice, pace: 60 } }
}

pub fn evenings() -> Schedule {
  on_both_feeds([
    (0, "17:00", 30, "Pip"),
    (0, "17:30", 30, "Moles"),
    (0, "18:00", 30, "Pip"),
    (0, "18:30", 30, "Moles"),
    (1, "17:00", 30, "Pip"),
    (1, "17:30", 30, "Owls"),
  ])
}

// Each take has its words and its measured length.
pub fn made(takes: [(Str, Seconds)], voice: Str = "Maya") -> Library {
  Library.of(Map.of(takes, ((text, seconds)) => (Recording { voice, text }, seconds)))
}

pub fn name_of(voice: Str, text: Str) -> Text { Recording { voice, text }.name() }
