// Reads the words on one line of a plan, and checks each number's range.
import colors { Color }
import unicode
import ./geometry { Point, point }

// Between these, rounding stays well under the tolerance, which stays well under any length.
pub const smallest_length = 0.1
const largest_number = 100_000.0

pub data Mistake { message: Text }

// A point on the table, or wherever a mark lies at the time.
pub type Place = typed(Point) | named(Text)

pub type Words { rest: List<Text> }  // The next word is last.

pub fn Words.new(line: Str) -> Words {
  Words { rest: line.words().map(word => "{word}").reversed() }
}

pub fn Words.is_empty(self) -> Bool { @rest.is_empty() }

// Takes the next word only if it's this one.
pub fn Words.accept(edit self, word: Str) -> Bool {
  is_next = @rest.last() == word
  if is_next { _ = @rest.pop() }
  is_next
}

// The mistake of having the next word where something else belongs.
pub fn Words.unexpected(self, wanted: Str) -> Mistake {
  found = if @rest.last() is some(word) { "found \"{word}\"" } else { "the line ends" }
  Mistake { message: "expected {wanted}, but {found}" }
}

fn Words.read<T: Owned>(edit self, wanted: Str, parse: fn(Str) -> T?) -> T {
  word = @rest.last() else fail @unexpected(wanted)
  value = parse(word) else fail @unexpected(wanted)
  _ = @rest.pop()
  value
}

pub fn Words.keyword(edit self, word: Str) {
  if not @accept(word) { fail @unexpected("\"{word}\"") }
}

pub fn Words.count(edit self) -> Int { @read("\"flap\" or a number of layers", parse_count) }

pub fn Words.step_number(edit self) -> Int { @read("the number of an earlier fold", parse_count) }

pub fn Words.length(edit self) -> F64 {
  @read("a length from {smallest_length} to {largest_number}", word => {
    length = try parse_number(word)
    if length >= smallest_length { length } else { none }
  })
}

pub fn Words.color(edit self) -> Color {
  @read("a color such as gold or #ffd700", word => colors.parse(word))
}

const a_point = "a point such as 20,-35 or 40@60, with numbers up to {largest_number}"

pub fn Words.point(edit self) -> Point { @read(a_point, parse_point) }

pub fn Words.place(edit self) -> Place {
  @read("{a_point}, or a mark's name", word => {
    if parse_name(word) is some(name) {
      Place.named(name)
    } else {
      Place.typed(try parse_point(word))
    }
  })
}

pub fn Words.name(edit self) -> Text { @read("a name such as A or Tip2", parse_name) }

// Takes the next word only if it's a fraction from 0/1 to 1/1.
pub fn Words.accept_fraction(edit self) -> F64? {
  (above, below) = (try @rest.last()).cut('/')
  (part, whole) = (try above.parse_digits(10), try (try below).parse_digits(10))
  if whole == 0 or part > whole { return none }

  _ = @rest.pop()
  F64(part) / F64(whole)
}

// Reads the rest of the line.
pub fn Words.polygon<T: Owned>(edit self, corner: fn(edit Words) -> T fails Mistake) -> List<T> {
  var corners = List<T>()
  while corners.size < 3 or not @is_empty() { corners.push(corner(edit self)) }
  corners
}

fn parse_count(word: Str) -> Int? {
  count = try word.to_int()
  if count >= 1 { count } else { none }
}

fn parse_number(word: Str) -> F64? {
  number = try word.to_float()
  if number.abs() <= largest_number { number } else { none }
}

// "x,y", or "distance@degrees", counterclockwise from the right.
fn parse_point(word: Str) -> Point? {
  if word.cut(',') is (x, some(y)) { return point(try parse_number(x), try parse_number(y)) }

  (distance, degrees) = word.cut('@')
  geometry.polar(try parse_number(distance), try parse_number(try degrees))
}

fn parse_name(word: Str) -> Text? {
  letters = word.char_list()
  is_name = unicode.is_upper(try letters.first())
    and letters.all(letter => unicode.is_letter(letter) or unicode.is_digit(letter))
  if is_name { word } else { none }
}
