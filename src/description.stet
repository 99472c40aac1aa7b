// Turns the text of a frame's file into a Frame. README.md describes the statements.
import math { pi }
import vectors { Vec2, vec2 }
import ./couplers { Couplings, Junction }
import ./frame { Base, Case, Frame, LineLoad, PointLoad, Section, Spot, TieRefusal, Tube }
import ./geometry { Point }
import ./statement { Mistake, Statement }

const gravity = 9.81

// A mistake that belongs to no one line, such as a missing statement, has no line number.
pub data Invalid { line_number: Int?, message: Text }

// Statements are read in this order, so a file can have them in any.
table Keyword | word: Str {
  factor      | "require"
  lean        | "lean"
  section     | "section"
  tube        | "tube"
  coupler     | "coupler"
  base        | "base"
  deck        | "deck"
  wind        | "wind"
  load        | "load"
  tie_point   | "tie-point"
  tie         | "tie"
  case        | "case"
  tie_spacing | "tie-spacing"
}

data Entry { line_number: Int, keyword: Keyword, statement: Statement }

// What a line in a group gives, for checking the cases that multiply it.
data GroupedLoad { line_number: Int, group: Text, amount: Vec2<F64>, is_deck: Bool }

type Reader {
  frame: Frame = Frame { required_factor: 0.0 },
  has_factor: Bool = false,
  has_lean: Bool = false,
  sections: Map<Text, Section> = Map(),
  couplings: Couplings = Couplings.new(),
  grouped_loads: List<GroupedLoad> = [],
}

pub fn parse(text: Str) -> Frame {
  var reader = Reader {}
  for entry in entries(text).sorted_by(each_entry => Int(each_entry.keyword)) {
    reader.read_entry(entry) catch mistake { fail on_line(entry.line_number, mistake) }
  }

  if not reader.has_factor {
    fail missing("a required safety factor, such as 'require 3'")
  }

  if reader.frame.tubes.is_empty() { fail missing("a tube") }
  reader.frame.couplers = reader.couplings.couplers(reader.frame.tubes) catch needed {
    fail on_line(needed.line_number, ask_for_splice(reader.frame.tubes, needed.junction))
  }

  reader.check_groups_are_listed()
  reader.frame
}

fn entries(text: Str) -> List<Entry> {
  var found = List<Entry>()
  for index, line in text.trim_prefix("\u{feff}").lines() {
    var statement = Statement(line)
    if statement.is_at_end() { continue }
    keyword = read_keyword(edit statement) catch mistake { fail on_line(index + 1, mistake) }
    found.push(Entry { line_number: index + 1, keyword, statement })
  }

  found
}

fn read_keyword(edit words: Statement) -> Keyword {
  what = "one of {Keyword.all.map(keyword => keyword.word).join(", ")}"
  word = words.word(what)
  Keyword.all.first_where(keyword => keyword.word == word) else fail statement.expected(what, word)
}

fn on_line(line_number: Int, mistake: Mistake) -> Invalid {
  Invalid { line_number, message: mistake.message }
}

fn missing(what: Str) -> Invalid {
  Invalid { line_number: none, message: "the frame needs {what}" }
}

fn Reader.read_entry(edit self, entry: Entry) {
  var copies = entry.statement.copies()
  for edit words in copies {
    match entry.keyword {
      :factor => @read_factor(edit words)
      :lean => @read_lean(edit words)
      :section => @read_section(edit words)
      :tube => @read_tube(edit words)
      :coupler => @read_coupler(edit words, entry.line_number)
      :base => @read_base(edit words)
      :deck => @read_deck(edit words, entry.line_number)
      :wind => @read_wind(edit words, entry.line_number)
      :load => @read_load(edit words, entry.line_number)
      :tie_point => @read_tie_point(edit words)
      :tie => @read_tie(edit words)
      :case => @read_case(edit words)
      :tie_spacing => @read_tie_spacing(edit words)
    }

    words.end()
  }
}

fn Reader.read_factor(edit self, edit words: Statement) {
  if @has_factor {
    fail Mistake { message: "the required factor is given twice" }
  }

  @frame.required_factor = read_safety_factor(edit words)
  @has_factor = true
}

fn read_safety_factor(edit words: Statement) -> F64 {
  factor = words.signed("a safety factor")
  if factor < 1.0 {
    fail Mistake { message: "a safety factor has to be at least 1" }
  }

  factor
}

fn Reader.read_lean(edit self, edit words: Statement) {
  if @has_lean { fail Mistake { message: "the lean is given twice" } }
  offset = words.zero_or_more("a distance out of plumb")
  words.label("in")
  @frame.lean = offset / words.positive("a height")
  @has_lean = true
}

fn Reader.read_section(edit self, edit words: Statement) {
  name = words.word("the section's name")
  if @sections.has(name) {
    fail Mistake { message: "there are two sections named '{name}'" }
  }

  words.label("diameter")
  outside = words.positive("a diameter in mm") / 1000.0
  words.label("wall")
  wall = words.positive("a wall thickness in mm") / 1000.0
  words.label("modulus")
  modulus = words.modulus() * 1e6
  words.label("mass")
  mass = words.zero_or_more("a mass in kg/m")

  inside = outside - 2.0 * wall
  if inside < 0.0 {
    fail Mistake { message: "the wall is thicker than the tube's radius" }
  }

  area = pi * wall * (outside - wall)
  @sections[name] = Section {
    axial_rigidity: modulus * area,
    bending_rigidity: modulus * area * (outside * outside + inside * inside) / 16.0,
    weight: mass * gravity / 1000.0,
  }
}

fn Reader.read_tube(edit self, edit words: Statement) {
  name = words.word("the tube's name")
  kind = words.word("a section's name")
  section = @sections.get(kind) else fail Mistake { message: "no section is named '{kind}'" }
  line = words.line()
  if @frame.tubes.first_where(tube => tube.line.meeting(line) is :overlapping) is some(other) {
    fail Mistake { message: "the tube from {line.from} to {line.to} overlaps a '{other.name}'" }
  }

  @frame.tubes.push(Tube { name, section, line })
}

fn Reader.read_coupler(edit self, edit words: Statement, line_number: Int) {
  name = words.word("a tube's name")
  other_name = words.word("a second tube's name")
  words.label("stiffness")
  stiffness = words.zero_or_more("a stiffness in kNm/rad")
  only_at: Point? = if words.skip("at") { words.point() } else { none }

  places = couplers.junctions(@frame.tubes, name, other_name)
    .filter(place => only_at is none or only_at == place.at)
  if places.is_empty() {
    place = if only_at is some(at) { " at {at}" } else { "" }
    fail Mistake { message: "no '{name}' meets a '{other_name}'{place}" }
  }

  for junction in places {
    @couplings.add(@frame.tubes, junction, stiffness, line_number)
  }
}

fn ask_for_splice(tubes: [Tube], junction: Junction) -> Mistake {
  (name, other_name) = (tubes[junction.tube].name, tubes[junction.others[0]].name)
  Mistake {
    message: "a '{name}' meets two tubes named '{other_name}' at {junction.at} "
      + "that aren't spliced there. Splice them with a 'coupler {other_name} {other_name}' line, "
      + "give their name first, or name them differently",
  }
}

fn Reader.read_spot(self, edit words: Statement) -> Spot {
  name = words.word("a tube's name")
  at = words.point()
  tube = @frame.tubes.find_where(each_tube => each_tube.name == name and each_tube.line.has(at))
    else fail Mistake { message: "no '{name}' passes through {at}" }
  Spot { tube, at }
}

fn Reader.read_base(edit self, edit words: Statement) {
  spot = @read_spot(edit words)
  stiffness = if words.skip("stiffness") {
    words.zero_or_more("a stiffness in kNm/rad")
  } else {
    0.0
  }

  if @frame.bases.any(base => base.spot.at == spot.at) {
    fail Mistake { message: "there's already a base at {spot.at}" }
  }

  @frame.bases.push(Base { spot, stiffness })
}

// Reads a part of one tube, which has no load on it yet.
fn Reader.read_stretch(self, edit words: Statement) -> LineLoad {
  name = words.word("a tube's name")
  line = words.line()
  tube = @frame.tubes.find_where(each_tube => {
    each_tube.name == name and each_tube.line.has(line.from) and each_tube.line.has(line.to)
  }) else fail Mistake { message: "no one '{name}' runs from {line.from} to {line.to}" }

  LineLoad { tube, line, force_per_metre: vec2(0.0, 0.0) }
}

fn Reader.read_deck(edit self, edit words: Statement, line_number: Int) {
  var load = @read_stretch(edit words)
  words.label("down")
  load.force_per_metre.y = -words.positive("a load in kN/m")
  load.group = @read_group(edit words, line_number, load.force_per_metre, is_deck: true)
  @frame.line_loads.push(load)
}

fn Reader.read_wind(edit self, edit words: Statement, line_number: Int) {
  var load = @read_stretch(edit words)
  words.label("out")
  load.force_per_metre.x = words.signed("a load in kN/m")
  load.group = @read_group(edit words, line_number, load.force_per_metre)
  @frame.line_loads.push(load)
}

fn Reader.read_load(edit self, edit words: Statement, line_number: Int) {
  spot = @read_spot(edit words)
  if words.is_at_end() {
    fail Mistake { message: "expected 'down' or 'out', but the line ends" }
  }

  if words.is_next("group") { fail statement.expected("'down' or 'out'", "group") }

  var force = vec2(0.0, 0.0)
  loop {
    if words.skip("down") {
      force.y -= words.signed("a load in kN")
    } else if words.skip("out") {
      force.x += words.signed("a load in kN")
    } else {
      break
    }
  }

  group = @read_group(edit words, line_number, force)
  @frame.point_loads.push(PointLoad { spot, force, group })
}

// Reads the `group NAME` that may end a load's line.
fn Reader.read_group(
  edit self,
  edit words: Statement,
  line_number: Int,
  amount: Vec2<F64>,
  is_deck: Bool = false,
) -> Text? {
  if not words.skip("group") { return none }
  group = words.word("the group's name")
  if group == "require" { fail Mistake { message: "a group can't be named 'require'" } }
  @grouped_loads.push(GroupedLoad { line_number, group, amount, is_deck })
  group
}

fn Reader.read_case(edit self, edit words: Statement) {
  name = words.word("the case's name")
  if @frame.cases.any(other => other.name == name) {
    fail Mistake { message: "there are two cases named '{name}'" }
  }

  var case = Case { name, required_factor: @frame.required_factor, multipliers: Map() }
  @read_case_terms(edit words, edit case) catch mistake {
    fail Mistake { message: "in case '{name}', {mistake.message}" }
  }

  @frame.cases.push(case)
}

fn Reader.read_case_terms(self, edit words: Statement, edit case: Case) {
  while not words.is_at_end() {
    if words.skip("require") {
      case.required_factor = read_safety_factor(edit words)
      return
    }

    group = words.word("a group's name")
    loads = @grouped_loads.filter(load => load.group == group)
    if loads.is_empty() { fail Mistake { message: "no group is named '{group}'" } }
    if case.multipliers.has(group) {
      fail Mistake { message: "the group '{group}' is listed twice" }
    }

    multiplier = words.signed("a multiplier for '{group}'")
    for load in loads { load.check_multiplier(multiplier) }
    case.multipliers[group] = multiplier
  }
}

// A multiplied load has to be 0, or one that a line could give.
fn GroupedLoad.check_multiplier(self, multiplier: F64) {
  subject = "the multiplier for '{@group}'"
  if @is_deck and multiplier < 0.0 {
    fail Mistake { message: "{subject} turns the deck on line {@line_number} upward" }
  }

  if not [@amount.x, @amount.y].all(part => statement.is_in_range(part * multiplier)) {
    fail Mistake {
      message: "{subject} makes the load on line {@line_number} too large or too small",
    }
  }
}

fn Reader.check_groups_are_listed(self) {
  unlisted = @grouped_loads.filter(load => {
    not @frame.cases.any(case => case.multipliers.has(load.group))
  })

  if unlisted.min_by(load => load.line_number) is some(first) {
    fail Invalid {
      line_number: first.line_number,
      message: "no case lists the group '{first.group}'",
    }
  }
}

fn Reader.read_tie_point(edit self, edit words: Statement) {
  spot = @read_spot(edit words)
  words.label("stiffness")
  stiffness = words.positive("a stiffness in kN/m")
  @frame.tie_points.permit(spot, stiffness) catch refusal { fail explain(refusal, spot.at) }
}

fn Reader.read_tie(edit self, edit words: Statement) {
  at = words.point()
  @frame.tie_points.fit(at) catch refusal { fail explain(refusal, at) }
}

fn Reader.read_tie_spacing(edit self, edit words: Statement) {
  if @frame.tie_spacing is not none { fail Mistake { message: "the tie spacing is given twice" } }
  @frame.tie_spacing = words.spacing()
}

fn explain(refusal: TieRefusal, at: Point) -> Mistake {
  Mistake {
    message: match refusal {
      :already_permitted => "there's already a tie-point at {at}"
      :not_permitted => "a tie has to be at a tie-point, and there's none at {at}"
      :already_fitted => "there's already a tie at {at}"
    },
  }
}
