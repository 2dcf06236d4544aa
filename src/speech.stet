// Works out when the shopper's speech output has room for something more.
import unicode

pub type WordsPerMinute = Int where 10 <= it <= 2000

// Long words, and scripts without spaces, count as a word for every so many bytes.
const bytes_per_word = 6

pub type Speech {
  pub readonly rate: WordsPerMinute = 180,
  // When the last thing that the relay sent will have been said.
  pub readonly relay_ends: MonotonicTime = MonotonicTime.distant_past(),
  // When the screen reader will have finished reading the page. It's none while the shopper's
  // program says that it's speaking, since then the program will say when it stops.
  pub readonly reader_ends: MonotonicTime? = MonotonicTime.distant_past(),
}

pub fn Speech.new() -> Speech { Speech {} }

pub fn Speech.set_rate(edit self, rate: WordsPerMinute) { @rate = rate }

pub fn Speech.time_to_say(self, text: Str) -> Duration {
  // There's time for every word, and for every 6 bytes, and less than a millisecond more.
  // The limit on the size is far past any text that a line or a route can give.
  spec needed = max(unicode.words(text).size, (text.size + 5) / 6) * 60_000
  claim if text.size <= 1 << 30 { needed <= result.ms() * @rate < needed + @rate }

  words = max(unicode.words(text).size, text.size.ceil_div(bytes_per_word))
  Duration.from_ms((words * 60_000).ceil_div(@rate))
}

// Returns none if that isn't known yet.
pub fn Speech.has_room_from(self) -> MonotonicTime? { max(@relay_ends, try @reader_ends) }

pub fn Speech.has_room(self, now: MonotonicTime) -> Bool {
  claim result == (@relay_ends <= now and @reader_ends is some(ends) and ends <= now)

  @has_room_from() is some(from) and from <= now
}

pub fn Speech.say(edit self, text: Str, now: MonotonicTime) {
  proved require @has_room(now)
  claim @relay_ends == now + @time_to_say(text)

  @relay_ends = now + @time_to_say(text)
}

// A screen reader breaks off what it was reading to read the item that the focus has moved to.
pub fn Speech.read_item(edit self, text: Str, now: MonotonicTime) {
  if @reader_ends is not none { @reader_ends = now + @time_to_say(text) }
}

pub fn Speech.reader_started(edit self) { @reader_ends = none }

// This leaves `relay_ends` alone, since the report may have crossed with what the relay last sent.
pub fn Speech.reader_stopped(edit self) { @reader_ends = MonotonicTime.distant_past() }

expect Speech {}.time_to_say("a b c") == 1s
expect Speech {}.time_to_say("x".repeat(36)) == 2s
expect Speech { rate: 600 }.time_to_say("a b c") == 300ms
