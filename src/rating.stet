// The verdicts on one layout: whether it passes, and whether it tolerates a missing tie.
import ./layout { without }
import ./scaffold { Margin, Scaffold, Strength, no_margin, passes_every_case, strength_with }
import ./spacing { Gap }

pub type Goal = pass | tolerate_a_missing_tie

// Only `rate` makes one, so its verdicts are always those of its own ties.
pub type Rating {
  pub readonly ties: List<Size>,
  pub readonly strength: Strength,
  // The strength with each of `ties` removed in turn, or none if the frame then moves freely.
  pub readonly strengths_without: List<Strength?>,
  // Whether all of those are enough. With a tie missing, only the factor matters.
  pub readonly bears_each_loss: Bool,
  pub readonly long_gaps: List<Gap>,
  pub readonly passes: Bool,
  pub readonly is_tolerant: Bool,
}
  claim @strengths_without.size == @ties.size
  claim if @passes or @is_tolerant { @long_gaps.is_empty() }

// Returns none if the frame moves freely with these ties.
pub fn rate(scaffold: Scaffold, ties: [Size]) -> Rating? {
  claim if result is some(layout) {
    layout.ties == ties
      and layout.bears_each_loss
        == every missing in ties { passes_every_case(scaffold, without(ties, missing)) }
  }

  strength = try strength_with(scaffold, ties)
  strengths_without = ties.map(missing => strength_with(scaffold, without(ties, missing)))
  bears_each_loss = strengths_without.all(left => margin_of(left).passes)
  long_gaps = spacing.long_gaps(scaffold.frame, ties)
  passes = strength.margin.passes and long_gaps.is_empty()
  is_tolerant = passes and bears_each_loss
  Rating { ties, strength, strengths_without, bears_each_loss, long_gaps, passes, is_tolerant }
}

fn margin_of(strength: Strength?) -> Margin { strength?.margin else no_margin }

// Returns the position in `ties` of the one whose loss would leave the frame weakest.
pub fn Rating.most_needed(self) -> Size? { @strengths_without.find_min_by(left => margin_of(left)) }

pub fn Rating.meets(self, goal: Goal) -> Bool {
  match goal {
    :pass => @passes
    :tolerate_a_missing_tie => @is_tolerant
  }
}
