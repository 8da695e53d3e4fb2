// A slow model of the spec, which shares no logic with the program. It only records the claims and
// the failures, and works out what's voided whenever it's asked.
import ../../choice { Collision }
import ../../grasp { Arm }
import ../../planner { Outcome }
import ./samples { Sample }

fn floor_tiles(sample: Sample) -> List<(Int, Int)> {
  var tiles = List<(Int, Int)>()
  for x in sample.x..sample.x + sample.width {
    for y in sample.y..sample.y + sample.depth { tiles.push((x, y)) }
  }

  tiles
}

pub fn clash(a: Sample, b: Sample) -> Bool {
  a.object == b.object or floor_tiles(a).any(tile => floor_tiles(b).has(tile))
}

pub data Model { samples: List<Sample>, claims: Map<Arm, Size> = Map(), failed: Set<Size> = Set() }

// What the arm would try if it were alone, best first.
pub fn Model.wishes(self, arm: Arm) -> List<Size> {
  var wishes = List<Size>()
  for index, sample in @samples {
    if sample.reach.arms.has(arm) and not @failed.has(index) { wishes.push(index) }
  }

  wishes.sorted_by(index => -@samples[index].score)
}

pub fn Model.is_free(self, index: Size) -> Bool {
  not @claims.any((_, held) => clash(@samples[held], @samples[index]))
}

pub fn Model.claim_best(edit self, arm: Arm) -> Size? {
  wishes = @wishes(arm)
  best = copy try wishes.first_where(index => @is_free(index))
  @claims[arm] = best
  best
}

pub fn Model.release(edit self, arm: Arm) {
  @failed.add(@claims.swap_remove(arm) else panic("the arm holds a claim"))
}

// A frame's replay, partway through.
data Run { model: Model, outcomes: List<Outcome>, is_done: List<Bool> }

// Lets one arm end the pick that it has begun, or else look for a grasp.
fn Run.step(edit self, arm: Arm) {
  edit outcome = @outcomes[Int(arm)]
  if @model.claims.get(arm) is some(held) {
    if @model.samples[held].pick_fails {
      outcome.failed.push(held)
      @model.release(arm)
    } else {
      outcome.picked = held
      ranking = Model { samples: @model.samples }.wishes(arm)
      preferred = ranking.first_items(ranking.find(held) else panic("the arm can reach its pick"))
      outcome.lost.retain(lost => preferred.has(lost))
      @is_done[Int(arm)] = true
    }

    return
  }

  wishes = @model.wishes(arm)
  got = @model.claim_best(arm)
  for wish in wishes {
    if wish == got { break }
    outcome.lost.add(wish)
  }

  if got is some(index) { outcome.lost.retain(lost => lost != index) }
  if wishes.first() is some(wanted) and wanted != got {
    for holder, held in @model.claims {
      if holder != arm { outcome.avoided.push_unique(Collision { wanted, held }) }
    }
  }

  if got is none and (wishes.is_empty() or @is_done.has(true)) { @is_done[Int(arm)] = true }
}

// Failures and collisions are only ever added, so a run that has a wrong one is a dead end.
fn Run.may_lead_to(self, ending: [Outcome]) -> Bool {
  @outcomes.all(outcome => {
    last = ending[Int(outcome.arm)]
    last.failed.first_items(outcome.failed.size) == outcome.failed
      and last.avoided.first_items(outcome.avoided.size) == outcome.avoided
  })
}

// Whether the frame ends like this for some order in which the arms can take their steps.
pub fn can_end_with(samples: [Sample], ending: [Outcome]) -> Bool {
  outcomes = Arm.all.map(arm => Outcome { arm })
  var runs: List<Run> = [Run { model: Model { samples }, outcomes, is_done: [false, false] }]
  var explored = 0
  while explored < runs.size {
    for arm in Arm.all {
      var run = copy runs[explored]
      if not run.is_done[Int(arm)] { run.step(arm) }
      if run.may_lead_to(ending) { runs.push_unique(run) }
    }

    explored += 1
  }

  runs.any(run => not run.is_done.has(false) and run.outcomes == ending)
}
