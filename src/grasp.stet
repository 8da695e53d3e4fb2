// A candidate grasp, and when two of them are rivals.
import ./geometry/footprint { Footprint, overlap }

pub type Arm = left | right

pub table Arm.other(self) -> Arm {
  :left  => :right
  :right => :left
}

claim every arm: Arm { arm.other() != arm }

// Higher is better.
pub type Score = F64 where not it.is_nan()

// The report prints names as they are, so one can't hold a line break or a terminal's escape.
pub type ObjectName = Text
  where not it.is_blank(), "can't be blank",
    not it.chars.any(Char.is_unsafe_to_print), "can't have a control character"

pub data Grasp {
  object: ObjectName,
  footprint: Footprint,
  score: Score,
  reach: List<Arm>,  // the arms that can reach it
  pick_fails: Bool,  // how a pick with it ends, which a planner only learns by trying
}

pub spec fn are_rivals(a: Grasp, b: Grasp) -> Bool {
  a.object == b.object or overlap(a.footprint, b.footprint)
}

pub fn Grasp.conflicts_with(self, other: Grasp) -> Bool {
  claim result == are_rivals(self, other)
  claim result == are_rivals(other, self)

  @footprint.overlaps(other.footprint) or @object == other.object
}
