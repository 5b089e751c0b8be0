// The settings on one line of a scene, such as `width 40 height 25 mirrored`, in any order.
import ./geometry { Mm, show }
import ./scenes { Length }

// Ten meters is beyond any sheet of paper, and keeps sums of lengths far from overflowing.
const longest: Mm = 10_000

// No more than this many of the shortest length fit in the longest.
const largest_count = 1_000_000

// A length as it's typed in a scene.
type Hundredths = Decimal(2)

// Drops the decimal place that a scene can't say.
pub fn round_down_to_typed(length: Mm) -> Mm {
  length.round(Hundredths.places, :down) else panic("rounding down can't overflow")
}

pub data BadLine { message: Text }

pub fn bad_line(message: Str) -> BadLine { BadLine { message } }

pub type Fields { values: Map<Text, Text> }

// Each of `keys` is followed by its value, and each of `flags` stands alone.
pub fn Fields.read(words: [Str], keys: [Str], flags: [Str]) -> Fields {
  var values = Map<Text, Text>(), at = 0
  while at < words.size {
    word = words[at]
    if values.has(word) { fail bad_line("{word} is given twice") }
    if flags.has(word) {
      values[word] = ""
      at += 1
    } else if keys.has(word) {
      values[word] = words.get(at + 1) else fail bad_line("{word} needs a value")
      at += 2
    } else {
      fail bad_line("\"{word}\" isn't one of: {(keys + flags).join(", ")}")
    }
  }

  Fields { values }
}

pub fn Fields.has(self, key: Str) -> Bool { @values.has(key) }

pub fn Fields.word(self, key: Str) -> Text {
  @values.get(key) else fail bad_line("{key} is missing")
}

// A distance in either direction.
pub fn Fields.offset(self, key: Str) -> Mm {
  :in_range(distance) =
    @distance(key, longest) else fail bad_line("{key} can't be less than {show(-longest)} mm")
  distance
}

pub fn Fields.length(self, key: Str, limit: Mm = longest) -> Length {
  if @distance(key, limit) is :in_range(distance) and distance > 0 { return distance }
  fail bad_line("{key} must be more than 0")
}

// A distance is too low if it's below `-longest`. What to say then depends on the setting.
type Distance = in_range(Mm) | too_low

// Fails if the setting isn't a length, or is over the limit.
fn Fields.distance(self, key: Str, limit: Mm) -> Distance {
  word = @word(key)
  typed = Hundredths.read(word) else {
    if is_too_low_to_read(word) { return :too_low }
    fail bad_line("{key} must be in mm, with at most two decimal places, not \"{word}\"")
  }

  if Mm.from_decimal(typed, :down) is some(found) and -longest <= found <= limit {
    return :in_range(found)
  }

  if typed < 0 { return :too_low }
  fail bad_line("{key} can't be more than {show(limit)} mm")
}

// Hundredths only reaches to about -9e16, but a scene can say a lower number.
fn is_too_low_to_read(word: Str) -> Bool {
  number = word.parse_float() catch e { return e is :too_large and word.starts_with("-") }
  number < -1e16
}

// How many there are of something, which is 1 unless the line says otherwise.
pub fn Fields.count(self, key: Str) -> Int {
  if not @has(key) { return 1 }
  if @word(key).to_int() is some(count) and 1 <= count <= largest_count { return count }
  fail bad_line("{key} must be a whole number from 1 to {largest_count}")
}
