// A recording, and the name that it goes by.
import codec
import sha256
import ./timing

// `voice` is just a name, since a recording outlasts a week's paces and rota.
pub data Recording { voice: Text, text: Text }

// The name depends only on who says what. So if the week is planned again after some of it has been
// recorded, a name in the new playout list can't call up an old recording of other words.
pub fn Recording.name(self) -> Text {
  digest = sha256.sha256("{@voice}\n{@text}")
  "{timing.slug(@voice)}-{codec.hex(digest[..6])}"
}
