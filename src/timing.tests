expect count_words("") == 0 and count_words(" ... — ! ") == 0
expect count_words("Up next, it's Pip’s Café!") == 5
expect count_words("twenty-five past six") == 4 and count_words("Ready…steady...go") == 3
expect count_words("Pip & Posy") == 3 and count_words("101 Dalmatians") == 4
expect count_words("Cre\u{300}me") == 1

test "each digit and sign is a word, even between letters" {
  sign = each("0", "9", "٣", "&", "+", "=", "%", "@", "#", "£", "$", "€")
  expect count_words(sign) == 1 and count_words("a{sign}b") == 3
}

test "joining two phrases never hides a word" (first: Text, second: Text) {
  expect count_words("{first} {second}") == count_words(first) + count_words(second)
}

test "a line fits to the hundredth of a second, and no further" {
  voice = Voice { name: "Maya", pace: 140 }
  expect voice.estimate("one two three") == 1.29
  expect Gap { feed: :main, at: 0, seconds: 1.29, voice }.has_room_for("one two three")
  expect not Gap { feed: :main, at: 0, seconds: 1.28, voice }.has_room_for("one two three")
}

expect slug("../Zoë O'Neill 2") == "zoë-o-neill-2"
