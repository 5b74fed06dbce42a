import ./samples { evenings, gap_at, phrase }

fn warned_among(titles: [Str], words: Str, when: Str) -> List<Text> {
  wording_problems(phrase(:main, words, when), Set.of(titles.map(title => copy title)))
}

fn warned(words: Str, when: Str = "") -> List<Text> {
  warned_among(["Pip", "Moles", "Owls"], words, when)
}

test "words that need a condition are pointed out until they have one" {
  (words, word, when) = each(
    (`{next} is back tomorrow!`, "tomorrow", "next back tomorrow"),
    ("Last one before bedtime.", "bedtime", "last before 19:00"),
    ("Morning, all!", "Morning", "morning"),
    ("Good afternoon!", "afternoon", "afternoon"),
    ("Good evening!", "evening", "evening"),
    ("More tonight!", "tonight", "from 17:00"),
    ("It's nearly six o'clock.", "clock", "from 17:55; before 18:00"),
    ("It's the weekend!", "weekend", "weekend"),
    ("See you tomorrow!", "tomorrow", "open tomorrow"),
    ("Friday's here!", "Friday", "friday"),
  )
  expect warned(words, "opening") == ["says \"{word}\", but no condition checks that"]
  expect warned(words, when).is_empty()
}

test "a blank that's about tomorrow checks that word" {
  blank = each(`{repeat time}`, `{opening time}`, `{first tomorrow}`)
  expect warned("More tomorrow: {blank}.").is_empty()
}

test "a programme that's named in plain words needs a condition, and one that's in the schedule" {
  expect warned("Here's Pip!") == ["names Pip, but no condition checks that"]
  expect warned("Here's Pip!", "next is Pip").is_empty() and warned("Pipe down!").is_empty()
  expect warned("Here's Bedtime Bear!", "next is Bedtime Bear")
    == ["needs Bedtime Bear, which isn't in the schedule"]
}

test "a condition on one programme doesn't check another whose title starts the same way" {
  expect warned_among(["Pip", "Pip and Pickle"], "Here's Pip and Pickle!", "next is Pip")
    == ["names Pip and Pickle, but no condition checks that"]
}

test "a title is checked by a condition on just that title, however the titles overlap" {
  titles: List<Str> = ["Pip", "Bear", "Pip Pip", "Pip Bear", "Bear Pip", "Pip Bear Pip", "Pippa"]
  checked = titles[each(0..titles.size)]
  other = titles[each(0..titles.size)]
  when = "next is {checked}"
  expect warned_among([checked, other], "Here's {checked}!", when).is_empty()
  expect warned_among([checked], "{checked}, {checked}, hooray!", when).is_empty()
  if other != checked {
    words = each("Here's {other}!", "It's {checked} and {other}!", "It's {other} and {checked}!")
    expect warned_among([checked, other], words, when)
      == ["names {other}, but no condition checks that"]
  }
}

test "each row that's true at no gap is pointed out, after its other warnings" {
  phrases = [
    phrase(:main, "Pip!", "morning"),
    phrase(:main, "Hooray!", "saturday; sunday"),
    phrase(:main, "Hooray!", "monday"),
    phrase(:main, "Hooray!", "saturday; sunday"),
    phrase(:recap, `That was {previous}.`),
  ]
  expect find(Week { schedule: evenings(), gaps: [gap_at(0, "17:00", 9)], phrases }, stray_pins: [])
    == [
      `the phrase "Pip!" names Pip, but no condition checks that`,
      `the phrase "Pip!" is true at no gap`,
      `the phrase "Hooray!" is true at no gap`,
      `the phrase "Hooray!" is true at no gap`,
      `the phrase "That was {previous}." is true at no gap`,
    ]
}

test "a phrase that's true on just one feed gets no warning, though it's too long or outranked" {
  gaps = [gap_at(0, "17:00", 1), gap_at(0, "18:00", 1, :plus1)]
  phrases = [
    phrase(:main, "Hi!", priority: 1),
    phrase(:main, "Hooray!", each("afternoon", "evening")),
    phrase(:main, "Far too many words!", priority: 2),
  ]
  expect find(Week { schedule: evenings(), gaps, phrases }, stray_pins: []).is_empty()
}
