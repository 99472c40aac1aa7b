// The ties that were added to a layout, why each was, and how strong it left the frame.
import ./scaffold { Margin, Scaffold, Strength, strength_with }

// A backup names the tie whose loss it makes up for.
pub type Reason = spacing | margin | backs_up(Size)

// `strength` is the frame's once it has this tie.
pub data Addition { tie: Size, strength: Strength, reason: Reason }

// `start` is the layout before the first addition.
pub data History { start: List<Size>, starting_strength: Strength, additions: List<Addition> = [] }

pub data MovesFreely {}

pub fn History.ties(self) -> List<Size> { @start + @additions.map(added => added.tie) }

// Returns the strength once this many of the additions had been made.
fn History.strength_after(self, count: Size) -> Strength {
  if count == 0 { @starting_strength } else { @additions[count - 1].strength }
}

pub fn History.strength(self) -> Strength { @strength_after(@additions.size) }

// Returns the margin at the start, and after each addition.
pub fn History.margins(self) -> List<Margin> {
  List.filled_by(@additions.size + 1, count => @strength_after(count).margin)
}

// Returns a new history, which starts where this one ends.
pub fn History.continued(self) -> History {
  History { start: @ties(), starting_strength: @strength() }
}

// Says whether each strength is this scaffold's, with the ties that it had by then.
pub spec fn History.is_of(self, scaffold: Scaffold) -> Bool {
  ties = @start + @additions.map(added => added.tie)
  ties.size <= Size.max_items() and every count in @start.size..=ties.size {
    strength_with(scaffold, ties[..count]) is some(strength)
      and identical(strength, @strength_after(count - @start.size))
  }
}

// A tie can't loosen a frame, but one that's all but free may be found out only now.
pub fn History.add(edit self, scaffold: Scaffold, tie: Size, reason: Reason) {
  proved require @is_of(scaffold)
  claim if succeeds { @is_of(scaffold) and @ties() == old @ties() + [tie] }
  claim if fails {
    any strength_with(solved, _) returned none { identical(solved, scaffold) }
  }

  strength = strength_with(scaffold, @ties() + [tie]) else fail MovesFreely {}
  @additions.push(Addition { tie, strength, reason })
}
