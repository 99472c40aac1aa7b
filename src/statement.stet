// Reads the words of one line of a frame's file, from left to right.
import ./frame { Spacing }
import ./geometry { Line, Millimetres, Point }

type Metres = Decimal(3)

// No real quantity in the file's units is outside these, and inside them the solver can't overflow.
const smallest = 0.000_001
const largest = 1_000_000_000.0

// This is in GPa. No tube is stiffer, so a larger number was meant in some other unit.
const largest_modulus = 1000.0

pub data Mistake { message: Text }

pub type Statement {
  words: List<Str>,
  next: Size = 0,
  // What's added to each point that's read, in one copy of a repeated line.
  offset: Point = Point { x: 0, y: 0 },
}

// A `#` starts a comment only where it begins a word.
pub fn Statement.new(line: Str) -> Statement {
  var words = line.words().list()
  if words.find_where(word => word.starts_with("#")) is some(comment) { words.truncate(comment) }
  Statement { words }
}

pub fn Statement.is_at_end(self) -> Bool { @next >= @words.size }

pub fn Statement.end(self) {
  if @words.get(@next) is some(word) { fail Mistake { message: "didn't expect '{word}'" } }
}

// `what` describes the word, for the message if it's missing.
pub fn Statement.word(edit self, what: Str) -> Text {
  word = @words.get(@next) else fail Mistake { message: "expected {what}, but the line ends" }
  @next += 1
  word
}

pub fn Statement.is_next(self, label: Str) -> Bool {
  @words.get(@next) is some(word) and word == label
}

// Takes the next word if it's this one.
pub fn Statement.skip(edit self, label: Str) -> Bool {
  is_next = @is_next(label)
  if is_next { @next += 1 }
  is_next
}

pub fn Statement.label(edit self, label: Str) {
  word = @word("'{label}'")
  if word != label { fail expected("'{label}'", word) }
}

pub fn is_in_range(number: F64) -> Bool { number == 0.0 or smallest <= number.abs() <= largest }

pub fn Statement.signed(edit self, what: Str) -> F64 {
  word = @word(what)
  number = word.to_float() else fail expected(what, word)
  if not is_in_range(number) {
    fail Mistake { message: "{word} is too large or too small to be {what}" }
  }

  number
}

pub fn Statement.zero_or_more(edit self, what: Str) -> F64 {
  number = @signed(what)
  if number < 0.0 { fail Mistake { message: "{what} can't be negative" } }
  number
}

pub fn Statement.positive(edit self, what: Str) -> F64 {
  number = @signed(what)
  if number <= 0.0 { fail Mistake { message: "{what} has to be more than 0" } }
  number
}

pub fn Statement.modulus(edit self) -> F64 {
  // Steel in Pa is beyond the limit on any number, and needs this advice too.
  if @words.get(@next) is some(word) and word.to_float() is some(size) and size > largest_modulus {
    fail Mistake {
      message: "a modulus is in GPa, and can't be more than {largest_modulus}. Steel is 210",
    }
  }

  @positive("a modulus in GPa")
}

pub fn Statement.spacing(edit self) -> Spacing {
  what = "a spacing in metres (with up to three decimals, more than 0 and at most 1000)"
  word = @word(what)
  length = parse_length(word) else fail expected(what, word)
  Spacing.of(length) else fail expected(what, word)
}

pub fn Statement.point(edit self) -> Point {
  what = "a point in metres, such as 1.2,4 (with up to three decimals, and within 1000 m)"
  word = @word(what)
  point = parse_point(word) else fail expected(what, word)
  point.moved(@offset) else fail off_the_grid()
}

pub fn Statement.line(edit self) -> Line {
  from = @point()
  to = @point()
  if from == to { fail Mistake { message: "both ends are at {from}" } }
  Line { from, to }
}

// Returns the statements that this one stands for. Each `repeat COUNT by X,Y` at its end makes
// COUNT of what comes before it, each one step further on.
pub fn Statement.copies(self) -> List<Statement> {
  clauses_start = @words.find("repeat") else @words.size
  var clauses = Statement { words: copy @words[clauses_start..] }
  var offsets: List<Point> = [@offset]
  while clauses.skip("repeat") { offsets = clauses.repeated(offsets) }
  clauses.end()

  offsets.map(offset => Statement { words: copy @words[..clauses_start], next: @next, offset })
}

fn Statement.repeated(edit self, starts: [Point]) -> List<Point> {
  what = "a count of 1 or more"
  word = @word(what)
  count = word.to_int() else fail expected(what, word)
  if count < 1 { fail expected(what, word) }
  @label("by")
  step = @point()
  if step.x == 0 and step.y == 0 { fail Mistake { message: "a repeat's step can't be 0,0" } }

  var offsets = List<Point>()
  for start in starts {
    var offset = start
    offsets.push(offset)
    for _ in 1..count {
      offset = offset.moved(step) else fail off_the_grid()
      offsets.push(offset)
    }
  }

  offsets
}

fn parse_point(word: Str) -> Point? {
  (x, y) = word.cut(',')
  Point { x: try parse_length(x), y: try parse_length(try y) }
}

fn parse_length(text: Str) -> Millimetres? { Millimetres.of((try Metres.read(text)).units) }

pub fn expected(what: Str, found: Str) -> Mistake {
  Mistake { message: "expected {what}, but found '{found}'" }
}

fn off_the_grid() -> Mistake { Mistake { message: "the repeat goes beyond 1000 m" } }
