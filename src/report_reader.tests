// Reads a printed report back, as its user would. Figures are kept as they're printed, since some
// are words, such as "buckled".
import vectors { Vec2, vec2 }
import ./frame { Frame }

pub fn number(word: Str) -> F64 { word.to_float() else panic("'{word}' isn't a number") }

pub fn point(word: Str) -> Vec2<F64> {
  (x, y) = word.cut(',')
  vec2(number(x), number(y else panic("'{word}' isn't a point")))
}

// The report's first line. `word` is PASSES or FAILS.
pub data Verdict { word: Str, tie_count: Str, factor: Str }

pub fn verdict_in(stdout: Str) -> Verdict {
  [word, "with", tie_count, _, "the", "buckling", "factor", "is", factor, ..] =
    stdout.lines()[0].words().list() else panic("there's no verdict")
  Verdict { word, tie_count, factor: factor.trim_suffix(",") }
}

// Returns the factor that the report says it would have with every permitted point tied.
pub fn fully_tied_factor_in(stdout: Str) -> Str? {
  start = "With every permitted point tied, the factor would be "
  line = try stdout.lines().first_where(line => line.starts_with(start))
  line[start.size..].trim_suffix(".")
}

pub fn warnings_in(stdout: Str) -> Text {
  stdout.lines().filter(line => line.starts_with("Warning")).join("\n")
}

pub fn spacing_ties_in(stdout: Str) -> Text {
  stdout.lines()
    .filter(line => line.ends_with("for spacing"))
    .map(line => line.cut(' ').0)
    .join(" ")
}

// Returns the report's sections, without the drawing and the tables of ties and tubes.
pub fn common_sections(stdout: Str) -> List<Str> {
  stdout.split_text("\n\n").filter(section => {
    not ["Case c", "Tie at ", "Tube "].any(start => section.starts_with(start))
  })
}

// Returns the cells of each row of the table whose heading has this title in it.
fn rows_under(title: Str, stdout: Str) -> List<List<Str>> {
  from stdout

  lines = stdout.lines()
  start = lines.find_where(line => line.contains(title)) else return []
  var rows = List<List<Str>>()
  for line in lines[start + 1..] {
    if line.is_blank() { break }
    rows.push(line.split_text("  ").map(cell => cell.trim()).filter(cell => not cell.is_empty()))
  }

  rows
}

// Returns the ties in the order of the table of ties, in either of its forms.
pub fn listed_ties(stdout: Str, frame: Frame) -> List<Size> {
  rows_under("Leaning pull kN", stdout).map(cells => {
    [at, ..] = cells else panic("a row has a cell")
    frame.tie_points.all.find_where(permitted => "{permitted.spot.at}" == at)
      else panic("it's not permitted")
  })
}

pub data CaseRow { name: Str, factor: Str, required: Str, verdict: Str }

pub fn case_rows(stdout: Str) -> List<CaseRow> {
  rows_under("Required", stdout).map(cells => {
    [name, factor, required, verdict] = cells else panic("{cells} isn't a case's row")
    CaseRow { name, factor, required, verdict }
  })
}

pub data TieRow {
  at: Str,
  origin: Str,
  pull: Str,
  leaning_pull: Str,
  leaning_push: Str,
  factor_without: Str,
}

pub fn tie_rows(stdout: Str) -> List<TieRow> {
  rows_under("Leaning pull kN", stdout).map(cells => {
    [at, origin, pull, leaning_pull, leaning_push, factor_without] =
      cells else panic("{cells} isn't a tie's row")
    TieRow { at, origin, pull, leaning_pull, leaning_push, factor_without }
  })
}

pub data SpanRow { tube: Str, from: Str, to: Str, compression: Str, moment: Str }

pub fn span_rows(stdout: Str) -> List<SpanRow> {
  rows_under("Compression kN", stdout).map(cells => {
    [tube, from, to, compression, moment] = cells else panic("{cells} isn't a span's row")
    SpanRow { tube, from, to, compression, moment }
  })
}

// In the tables for several cases at once, each figure has a case beside it.
pub data InCase { figure: Text, case: Text }

pub data GreatestTieRow {
  at: Str,
  origin: Str,
  leaning_pull: InCase,
  leaning_push: InCase,
  factor_without: InCase,
}

pub fn greatest_tie_rows(stdout: Str) -> List<GreatestTieRow> {
  rows_under("Leaning pull kN", stdout).map(cells => {
    [at, origin, ..] = cells else panic("{cells} isn't a tie's row")
    [leaning_pull, leaning_push, factor_without] =
      in_cases(cells[2..]) else panic("{cells} isn't a tie's row")
    GreatestTieRow { at, origin, leaning_pull, leaning_push, factor_without }
  })
}

pub data GreatestSpanRow {
  tube: Str,
  from: Str,
  to: Str,
  compression: InCase,
  tension: InCase,
  moment: InCase,
}

pub fn greatest_span_rows(stdout: Str) -> List<GreatestSpanRow> {
  rows_under("Compression kN", stdout).map(cells => {
    [tube, from, to, ..] = cells else panic("{cells} isn't a span's row")
    [compression, tension, moment] = in_cases(cells[3..]) else panic("{cells} isn't a span's row")
    GreatestSpanRow { tube, from, to, compression, tension, moment }
  })
}

fn in_cases(cells: [Str]) -> List<InCase> {
  cells.chunks(2).map(pair => {
    [figure, case] = pair else panic("{pair} has no case")
    InCase { figure, case }
  })
}
