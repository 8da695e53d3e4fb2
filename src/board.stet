// The claims on one frame's grasps. A grasp is named by its index in the frame.
must not panic

import ./grasp { Arm, Grasp, are_rivals }

pub type Status =
  | open
  | voided        // a rival has a live claim
  | picking(Arm)  // claimed, and the pick may still fail
  | picked(Arm)   // claimed until the frame ends
  | failed        // its claim was released, and it isn't tried again

// The arm that has a live claim on the grasp.
pub fn Status.holder(self) -> Arm? {
  claim every arm: Arm {
    (result == arm) == (self == :picking(arm) or self == :picked(arm))
  }

  match self {
    :picking(arm) | :picked(arm) => arm
    :open | :voided | :failed => none
  }
}

pub fn Status.is_live(self) -> Bool {
  claim result == (self is :picking(_) | :picked(_))

  @holder() is not none
}

pub spec fn has_live_rival(grasps: [Grasp], statuses: [Status], index: Int) -> Bool {
  any rival in 0..statuses.size {
    statuses[rival].is_live() and are_rivals(grasps[rival], grasps[index])
  }
}

pub type Board { pub readonly grasps: List<Grasp>, pub readonly statuses: List<Status> }
  claim @statuses.size == @grasps.size

  // No two live claims conflict, or belong to the same arm.
  claim every a in 0..@grasps.size, b in 0..@grasps.size {
    if a != b and @statuses[a].is_live() and @statuses[b].is_live() {
      not are_rivals(@grasps[a], @grasps[b]) and @statuses[a].holder() != @statuses[b].holder()
    }
  }

  // An arm only holds a grasp that it can reach.
  claim every index in 0..@grasps.size {
    if @statuses[index].holder() is some(arm) { @grasps[index].reach.has(arm) }
  }

  // A grasp that nobody has tried is voided just while a rival has a live claim.
  claim every index in 0..@grasps.size {
    if @statuses[index] is :open { not has_live_rival(@grasps, @statuses, index) }
  }
  claim every index in 0..@grasps.size {
    if @statuses[index] is :voided { has_live_rival(@grasps, @statuses, index) }
  }

pub fn Board.new(take grasps: List<Grasp>) -> Board {
  claim identical(result.grasps, old grasps)
  claim every status in result.statuses { status is :open }

  statuses = List.filled(grasps.size, Status.open)
  Board { grasps, statuses }
}

// The grasp that the arm has a live claim on.
pub fn Board.held_by(self, arm: Arm) -> Size? {
  @statuses.find_where(status => status.holder() == arm)
}

// Claims a grasp and voids its rivals. Returns false, and changes nothing, unless the grasp is open
// and the arm is free and can reach it.
pub fn Board.claim_grasp(edit self, arm: Arm, index: Size) -> Bool {
  require index < @grasps.size

  claim terminates
  claim result
    == (old @statuses[index] is :open
      and @grasps[index].reach.has(arm)
      and every status in old @statuses { status.holder() != arm })
  claim identical(@grasps, old @grasps)
  claim if not result { @statuses == old @statuses }
  claim if result {
    every each in 0..@grasps.size {
      @statuses[each]
        == if each == index {
          :picking(arm)
        } else if (old @statuses)[each] is :open and are_rivals(@grasps[index], @grasps[each]) {
          :voided
        } else {
          (old @statuses)[each]
        }
    }
  }

  if @statuses[index] is not :open or not @grasps[index].reach.has(arm) { return false }
  if @held_by(arm) is not none { return false }

  @statuses[index] = :picking(arm)
  for each, edit status in @statuses {
    if status is :open and @grasps[index].conflicts_with(@grasps[each]) { status = :voided }
  }

  true
}

// Keeps the claim of an arm whose pick succeeded. Returns false if it had no pick under way.
pub fn Board.confirm(edit self, arm: Arm) -> Bool {
  claim result == (old @statuses).has(:picking(arm))
  claim identical(@grasps, old @grasps)
  claim every index, before in old @statuses {
    @statuses[index] == if before == :picking(arm) { :picked(arm) } else { before }
  }

  index = @statuses.find(:picking(arm)) else return false
  @statuses[index] = :picked(arm)
  true
}

// Releases the claim of an arm whose pick failed, and revives the rivals that no other live claim
// conflicts with. Returns false if the arm had no pick under way.
pub fn Board.release(edit self, arm: Arm) -> Bool {
  claim result == (old @statuses).has(:picking(arm))
  claim identical(@grasps, old @grasps)
  claim every index, before in old @statuses {
    @statuses[index]
      == if before == :picking(arm) {
        :failed
      } else if before is :voided and not has_live_rival(@grasps, @statuses, index) {
        :open
      } else {
        before
      }
  }

  released = @statuses.find(:picking(arm)) else return false
  remaining = @held_by(arm.other())
  @statuses[released] = :failed
  for index, edit status in @statuses {
    if status is not :voided { continue }
    if remaining is some(held) and @grasps[held].conflicts_with(@grasps[index]) { continue }
    status = :open
  }

  true
}

pub fn Board.end_pick(edit self, arm: Arm, succeeded: Bool) -> Bool {
  claim terminates

  if succeeded { @confirm(arm) } else { @release(arm) }
}
