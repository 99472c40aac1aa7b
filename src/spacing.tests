import random
import ./description
import ./layout { fitted_ties }
import ./samples { heading }

// Two poles on uneven ground. The gaps run from 1 m to 11 m, though the first hangs below its base.
const poles = """
  tube pole steel 0,0 0,9
  tube pole steel 2,11 2,2
  base pole 2,2
  base pole 0,1

  """

// Takes the tie points, in the file's order. One that ends with * has a fitted tie.
fn poles_with(spacing: Str, points: Str) -> Frame {
  var text = heading(1.0) + poles + "tie-spacing {spacing}\n"
  for word in points.words() {
    text.add("tie-point pole {word.trim_suffix("*")} stiffness 800\n")
    if word.strip_suffix("*") is some(point) { text.add("tie {point}\n") }
  }

  description.parse(text)
}

fn gaps_of(spacing: Str, points: Str) -> Text {
  frame = poles_with(spacing, points)
  long_gaps(frame, fitted_ties(frame)).map(gap => "{gap.low}-{gap.high}").join(" ")
}

test gaps_of {
  "10", ""                      => ""
  "9.999", ""                   => "1000-11000"
  "5", "0,6*"                   => ""
  "4.999", "0,6*"               => "1000-6000 6000-11000"
  "5", "0,6"                    => "1000-11000"
  "4", "2,9* 0,4* 2,4*"         => "4000-9000"
  "4", "0,0* 0,1* 2,11*"        => "1000-11000"
  "4", "0,0* 0,5* 2,9*"         => ""
  "2.7", "0,3.7* 0,6.4* 2,9.1*" => ""
}

test "with no spacing, no gap is too long" {
  expect long_gaps(description.parse(heading(1.0) + poles), []).is_empty()
}

fn ties_of(spacing: Str, points: Str) -> Text {
  frame = poles_with(spacing, points)
  ties_to_add(frame, fitted_ties(frame)).map(tie => "{frame.point_of(tie)}").join(" ")
}

test ties_of {
  "10", "0,5 2,11"                => ""
  "4", "0,9 0,3 0,5 0,7 2,11"     => "0,5 0,9"
  "3.999", "0,9 0,3 0,5 0,7 2,11" => "0,3 0,5 0,7 0,9"
  "5", "2,6 0,6"                  => "0,6"
  "5", "0,6 2,6"                  => "0,6"
  "5", "0,5.999 2,6"              => "2,6"

  // The work goes on from a fitted tie, and one at or below the lowest base doesn't count.
  "4", "0,3* 0,5 0,7 0,9"         => "0,7"
  "4", "0,5 2,6* 0,6 0,9 2,10"    => "0,5 2,10"
  "5", "0,0* 0,1 0,5 0,6"         => "0,6"

  // Where no point is within the spacing, the lowest one that shortens the gap gets the tie.
  "3", "0,2 0,3 2,8 0,8 0,9"      => "0,3 0,8"
  "3", "0,1 2,11"                 => ""
  "3", "0,6 2,6* 0,8"             => "0,8"
  "0.001", "0,7 0,4"              => "0,4 0,7"
}

// A slow model of the ties for spacing. It climbs `poles` half a metre at a time, and whenever it's
// more than the spacing above the last tie, it ties the latest point that it has passed since.
fn climbed(frame: Frame, spacing: Int) -> List<Size> {
  points = frame.tie_points.all
  var added = List<Size>(), last_tied = 1000, candidate: Size? = none
  for height in 1500..=11_000 by 500 {
    if height - last_tied > spacing and candidate is some(tie) {
      added.push(tie)
      last_tied = points[tie].spot.at.y
      candidate = none
    }

    for x in [2000, 0] {
      candidate = points.find_where(point => point.spot.at.x == x and point.spot.at.y == height)
        else candidate
    }

    if points.any(point => point.is_fitted and point.spot.at.y == height) {
      last_tied = height
      candidate = none
    }
  }

  added
}

test "the ties and the gaps are those of a plain climb" (seed: u32) {
  var rng = random.new(seed), words = List<Text>()
  (density, spacing) = (rng.float(), 500 * rng.between(1, 12) + rng.between(-1, 1))
  for (x, low, high) in [(0, 0, 18), (2, 4, 22)] {
    for step in low..=high {
      if not rng.chance(density) { continue }
      words.push("{x},{F64(step) / 2.0}" + (if rng.chance(0.1) { "*" } else { "" }))
    }
  }

  rng.shuffle(edit words)
  frame = poles_with("{F64(spacing) / 1000.0}", words.join(" "))
  added = ties_to_add(frame, fitted_ties(frame))
  expect added == climbed(frame, spacing)

  for ties in [fitted_ties(frame), fitted_ties(frame) + added] {
    heights =
      (ties.map(tie => frame.point_of(tie).y).filter(y => y > 1000) + [1000, 11_000]).sorted()
    gaps = List.filled_by(heights.size - 1, at => Gap { low: heights[at], high: heights[at + 1] })
    expect long_gaps(frame, ties) == gaps.filter(gap => gap.high - gap.low > spacing)
  }
}
