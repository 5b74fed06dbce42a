import ./samples { evenings, gap_at, phrase }

fn words_of(link: Link) -> Text {
  match link.outcome {
    :filled(line) => line.text()
    :unfilled(why) => "{why}"
  }
}

fn said(gaps: [Gap], phrases: [Phrase], rest: Duration = 3h) -> List<Text> {
  plan(Week { schedule: evenings(), gaps, phrases }, rest).map(link => words_of(link))
}

test "a line has one phrase from each part, and keeps the main one as the gap shrinks" {
  phrases = [
    phrase(:goodbye, "Enjoy it!"),
    phrase(:main, `Up next, {next}.`),
    phrase(:main, `Now it's time for {next}.`),
    phrase(:recap, `That was {previous}.`),
  ]
  expect said([gap_at(0, "17:30", 30)], phrases) == ["That was Pip. Up next, Moles. Enjoy it!"]
  expect said([gap_at(0, "17:30", 7.99)], phrases) == ["Up next, Moles. Enjoy it!"]
  expect said([gap_at(0, "17:30", 3)], phrases) == ["Up next, Moles."]
  expect said([gap_at(0, "17:30", 2)], phrases) == ["Enjoy it!"]
}

test "the true phrase with the highest priority is said, if it fits" {
  phrases = [
    phrase(:main, `Next, {next}.`),
    phrase(:recap, `{previous} is back tomorrow.`, "previous back tomorrow", priority: 1),
    phrase(:main, "Last one before bed, everyone!", "last before 19:00", priority: 2),
  ]
  expect said([gap_at(0, "18:30", 5)], phrases) == ["Last one before bed, everyone!"]
  expect said([gap_at(0, "18:30", 4)], phrases) == ["Pip is back tomorrow."]
  expect said([gap_at(0, "18:00", 5)], phrases) == ["Next, Pip."]
}

test "an unfilled gap says why" {
  phrases = [phrase(:main, `Now it's time for {next}.`), phrase(:main, `Up next, {next}.`)]
  gaps = [gap_at(0, "19:00", 30), gap_at(0, "17:00", 2.99)]
  expect said(gaps, phrases) == ["too_short(3.00)", "nothing_true"]
}

fn with_a_recap() -> List<Phrase> {
  [phrase(:main, `Up next, {next}.`), phrase(:recap, `That was {previous}.`)]
}

test "a recording is reused on the other feed, though a longer line could be written there" {
  phrases = [phrase(:main, `Up next, {next}.`), phrase(:hello, "Good evening!", "evening")]
  gaps = [gap_at(0, "17:30", 10), gap_at(0, "18:30", 10, :plus1)]
  expect said(gaps, phrases) == ["Up next, Moles.", "Up next, Moles."]
}

test "a recording isn't reused where a word of it would be untrue" {
  phrases = [phrase(:main, `Up next, {next}.`), phrase(:hello, `It's {time}.`)]
  expect said([gap_at(0, "17:00", 10), gap_at(0, "18:00", 10, :plus1)], phrases)
    == ["It's five o'clock. Up next, Pip.", "It's six o'clock. Up next, Pip."]
}

test "a recording isn't reused in a gap that's too short, or that another voice has" {
  expect said([gap_at(0, "17:30", 6), gap_at(0, "18:30", 5, :plus1)], with_a_recap())
    == ["That was Pip. Up next, Moles.", "Up next, Moles."]
  expect said([gap_at(0, "17:00", 10), gap_at(0, "19:00", 10, :plus1, "Tom")], with_a_recap())
    == ["Up next, Pip.", "That was Moles. Up next, Pip."]
}

test "a long gap isn't left with the words of a short one" {
  expect said([gap_at(0, "17:30", 3), gap_at(0, "18:30", 10, :plus1)], with_a_recap())
    == ["Up next, Moles.", "That was Pip. Up next, Moles."]
}

test "reuse never costs a gap its bedtime phrase" {
  phrases = [
    phrase(:main, `Up next, {next}.`),
    phrase(:goodbye, "Then bed!", "last before 19:00", 1),
  ]
  expect said([gap_at(0, "17:30", 10), gap_at(0, "18:30", 10, :plus1)], phrases)
    == ["Up next, Moles.", "Up next, Moles. Then bed!"]
}

fn two_ways() -> List<Phrase> {
  [phrase(:main, `Up next, {next}.`), phrase(:main, `Here's {next}.`)]
}

test "new lines take turns with the phrases" {
  expect said([gap_at(0, "17:00", 9), gap_at(0, "17:30", 9)], two_ways())
    == ["Up next, Pip.", "Here's Moles."]
}

test "a feed plays a recording again only after its rest" {
  gaps = [gap_at(0, "17:00", 9), gap_at(0, "18:00", 9)]
  expect said(gaps, two_ways(), rest: 61m) == ["Up next, Pip.", "Here's Pip."]
  expect said(gaps, two_ways(), rest: 60m) == ["Up next, Pip.", "Up next, Pip."]
}

test "the rest counts a later gap that was planned first" {
  expect said([gap_at(0, "17:00", 9), gap_at(0, "18:00", 10)], two_ways())
    == ["Here's Pip.", "Up next, Pip."]
}

test "when every line has just been heard, the one that's furthest away is repeated" {
  gaps = [gap_at(0, "17:00", 9), gap_at(0, "18:00", 9), gap_at(1, "17:00", 9)]
  expect said(gaps, two_ways(), rest: 48h) == ["Up next, Pip.", "Here's Pip.", "Up next, Pip."]
}

test "an extra that was just heard is left out, unless the line would be a repeat without it" {
  schedule = samples.on_both_feeds([
    (0, "17:00", 10, "Pip"),
    (0, "17:10", 10, "Moles"),
    (0, "17:20", 10, "Moles"),
  ])
  gaps = [gap_at(0, "17:00", 9), gap_at(0, "17:10", 9), gap_at(0, "17:20", 9)]
  phrases = [phrase(:main, `Here's {next}.`), phrase(:goodbye, "Enjoy!")]
  expect plan(Week { schedule, gaps, phrases }, 3h).map(link => words_of(link))
    == ["Here's Pip. Enjoy!", "Here's Moles.", "Here's Moles. Enjoy!"]
}
