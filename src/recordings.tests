// Producers keep audio files under these names, so a later version mustn't change them.
test "a recording's name is the one that it has always had" {
  (voice, text, name) = each(
    ("Maya", "Up next, Pip.", "maya-61bea36e2702"),
    ("Maya", "Here's Moon Bear!", "maya-30b66ac3cde5"),
    ("Maya", "Here's Pip!", "maya-e8bc9187edfe"),
    ("Maya", "It's ten past seven. Here's Moon Bear!", "maya-4e1766e96819"),
    ("Maya", "Enjoy! Here's Moon Bear!", "maya-7f2c6d46888e"),
    ("Maya", "Hello! Here's Moon Bear! Enjoy!", "maya-2f40ea45fc43"),
    ("Maya", "Hello! Enjoy!", "maya-51edd480e351"),
    ("Maya", "Hello! Here's Moon Bear!", "maya-22c07350403d"),
    ("Maya", "Last one before bedtime: Moon Bear.", "maya-4805624d0c5a"),
    ("Maya", "Now it's Pip!", "maya-a44681d29cc3"),
    ("Maya", "Here's Tiny Diggers!", "maya-ae6cbacf260e"),
    ("Maya", "Here's Captain Sock!", "maya-1075b82dc132"),
    ("Maya", "It's ten past seven.", "maya-470be86091fa"),
    ("Maya", "It's ten past eight.", "maya-e2076aeec664"),
    ("Maya", "Enjoy!", "maya-67922f978a07"),
    ("Maya", "Stay with us!", "maya-b6f2f12e6976"),
    ("Maya", "Here we go!", "maya-6b8d673f0f6e"),
    ("Maya", "Now it's time for Moon Bear.", "maya-5d839a20300b"),
    ("Tom", "Here's Moon Bear!", "tom-d7e735b04b93"),
  )
  expect Recording { voice, text }.name() == name
}
