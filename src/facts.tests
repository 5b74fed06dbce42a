import ./samples { on, on_both_feeds }

// The rows are out of order on purpose.
fn two_days() -> Schedule {
  on_both_feeds([
    (1, "17:00", 30, "Moles"),
    (0, "18:00", 30, "Moles"),
    (0, "17:30", 30, "Pip"),
    (0, "09:00", 30, "Pip"),
    (0, "18:30", 30, "Stories"),
    (1, "06:10", 30, "Moles"),
    (1, "06:00", 10, "Owls"),
  ])
}

fn monday(feed: Feed, time: Str) -> Situation { Situation(two_days(), feed, on(0, time)) }

test "the programmes around a gap are the same on both feeds, but the times aren't" {
  for situation in [monday(:main, "18:00"), monday(:plus1, "19:00")] {
    expect situation.holds(:titled(:previous, "Pip")) and situation.holds(:titled(:next, "Moles"))
    expect situation.holds(:titled(:then, "Stories")) and not situation.holds(:titled(:next, "Pip"))
  }

  expect monday(:main, "18:00").holds(:starts_at(:then, 390))
  expect not monday(:plus1, "19:00").holds(:starts_at(:then, 390))
  expect monday(:main, "17:30").holds(:between(720, 1080))
  expect not monday(:main, "18:00").holds(:between(720, 1080))
}

test "each feed has its own last programme before bedtime" {
  bedtime = Fact.last_before(19 * 60)
  expect monday(:main, "18:30").holds(bedtime) and not monday(:main, "18:00").holds(bedtime)
  expect monday(:plus1, "18:30").holds(bedtime) and not monday(:plus1, "19:30").holds(bedtime)
}

test "if a programme runs past bedtime, none is the last before it" {
  expect not monday(:main, each("18:00", "18:30")).holds(:last_before(18 * 60 + 45))
}

test "a programme is back tomorrow only if tomorrow's schedule has it" {
  expect monday(:main, "18:00").holds(:back_tomorrow(:next))
  expect not monday(:main, "18:00").holds(:back_tomorrow(:previous))
  expect monday(:main, "18:30").holds(:starts_at(:repeat, 370))
  expect monday(:main, "18:30").holds(:titled(:first_tomorrow, "Owls"))
  expect not Situation(two_days(), :main, on(1, "17:30")).holds(:back_tomorrow(:previous))
}

test "a break in the day is neither the opening nor the closing, and nothing spans it" {
  expect monday(:main, "09:00").holds(:opening) and monday(:main, "19:00").holds(:closing)
  expect not monday(:main, "09:30").holds(:closing) and not monday(:main, "17:30").holds(:opening)
  expect not monday(:main, "09:00").holds(:exists(:then))
  expect not monday(:main, "09:30").holds(:exists(:next))
  expect not monday(:main, "17:30").holds(:exists(:previous))
}

test "a channel is back later only from the start of a break" {
  expect monday(:main, "09:30").holds(:pausing)
  expect not monday(:main, each("09:00", "17:30", "18:00", "19:00")).holds(:pausing)
}

test "past midnight, the later feed has another day and another tomorrow" {
  schedule = on_both_feeds([(4, "23:00", 30, "Owls"), (5, "08:00", 30, "Owls")])
  main = Situation(schedule, :main, on(4, "23:30"))
  expect main.holds(:back_tomorrow(:previous)) and main.holds(:days(5, 5))
  later = Situation(schedule, :plus1, on(5, "00:30"))
  expect not later.holds(:back_tomorrow(:previous)) and later.holds(:days(6, 7))
}

test "a feed that went off air at midnight exactly still opens in the morning" {
  schedule = on_both_feeds([(0, "22:30", 30, "Owls"), (1, "07:00", 30, "Pip")])
  expect Situation(schedule, :plus1, on(1, "08:00")).holds(:opening)
}

test "a feed that's on air through midnight doesn't open that day" {
  schedule =
    on_both_feeds([(0, "22:30", 30, "Owls"), (0, "23:00", 1, "Moles"), (1, "07:00", 30, "Pip")])
  expect not Situation(schedule, :plus1, on(1, each("00:00", "08:00"))).holds(:opening)
}

test "a day isn't called over when the schedule has only its spill from the evening before" {
  schedule = on_both_feeds([(6, "22:30", 40, "Bears"), (6, "23:10", 20, "Owls")])
  (on_main, on_later, fact) =
    each(("23:30", "00:30", Fact.closing), ("23:10", "00:10", Fact.last_before(24 * 60)))
  expect Situation(schedule, :main, on(6, on_main)).holds(fact)
  expect not Situation(schedule, :plus1, on(7, on_later)).holds(fact)
}

test "on the first date, a feed opens only from 04:00 on its own clock" {
  (time, on_main, on_later) = each(
    ("00:00", false, false),
    ("02:59", false, false),
    ("03:59", false, true),
    ("04:00", true, true),
  )
  schedule = on_both_feeds([(1, time, 30, "Pip"), (0, time, 30, "Pip")])
  expect Situation(schedule, :main, on(0, time)).holds(:opening) == on_main
  expect Situation(schedule, :plus1, on(0, time) + 60).holds(:opening) == on_later
  expect Situation(schedule, :main, on(1, time)).holds(:opening)
}

test "the first date is the same for both feeds" {
  schedule = on_both_feeds([(0, "23:30", 30, "Owls")])
  expect Situation(schedule, :plus1, on(1, "00:30")).holds(:opening)
}
