// Voices, gaps, and how long words take to say.
import unicode
import ./clock { Minute }
import ./schedule { Feed }

pub type Hundredths = Decimal(2)
pub type Seconds = Hundredths where it >= 0

pub fn parse_seconds(text: Str) -> Seconds? { Seconds.of(try Hundredths.read(text)) }

// Words a minute.
pub type Pace = Int where it >= 1

pub data Voice { name: Text, pace: Pace }

// Returns a voice's name as it's used in the names of files and recordings, such as "mary-jo".
pub fn slug(name: Str) -> Text {
  key = unicode.name_key(name)
  words = unicode.split_where(key, char => not is_part_of_name(char))
  words.filter(word => not word.is_empty()).join("-")
}

fn is_part_of_name(char: Char) -> Bool {
  unicode.is_letter(char) or unicode.is_digit(char) or is_accent(char)
}

pub data Gap { feed: Feed, at: Minute, seconds: Seconds, voice: Voice }

// Returns text such as "Monday 2027-01-11 07:00 on main".
pub fn Gap.when_and_where(self) -> Text {
  day = clock.day_name(clock.weekday(@at))
  "{day} {clock.date(@at)} {clock.time_text(@at)} on {@feed.name}"
}

// "Twenty-five" is two words. Each digit is a word, and so is a sign that's read out.
pub fn count_words(text: Str) -> Size {
  var count = 0, is_in_word = false
  for char in text.chars {
    if unicode.is_digit(char) or char is '&' | '+' | '=' | '%' | '@' | '#' | '£' | '$' | '€' {
      count += 1
      is_in_word = false
    } else if unicode.is_letter(char) {
      if not is_in_word { count += 1 }
      is_in_word = true
    } else if char is not '\'' | '’' and not is_accent(char) {
      is_in_word = false
    }
  }

  count
}

fn is_accent(char: Char) -> Bool { unicode.category(char).label.starts_with("M") }

// Estimates how long this voice takes to say the text. It rounds up, so that no link runs over.
pub fn Voice.estimate(self, text: Str) -> Seconds {
  claim (result.units - 1) * @pace < count_words(text) * 60 * 100 <= result.units * @pace

  Seconds.units((count_words(text) * 6000).ceil_div(@pace))
}

// This goes by the estimate alone. `Week.fits` also asks about the lengths that are known.
pub fn Gap.has_room_for(self, text: Str) -> Bool {
  // The words, at so many a minute, take no longer than the gap's hundredths of a second.
  claim result == (count_words(text) * 60 * 100 <= @seconds.units * @voice.pace)

  @voice.estimate(text) <= @seconds
}
