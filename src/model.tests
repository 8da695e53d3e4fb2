// A slow model of the spec, which shares no logic with the program. It only records the claims and
// the failures, and works out what's voided whenever it's asked.
import ./grasp { Arm }
import ./samples { Sample }

fn floor_tiles(sample: Sample) -> List<(Int, Int)> {
  var tiles = List<(Int, Int)>()
  for x in sample.x..sample.x + sample.width {
    for y in sample.y..sample.y + sample.depth { tiles.push((x, y)) }
  }

  tiles
}

pub fn clash(a: Sample, b: Sample) -> Bool {
  a.object == b.object or floor_tiles(a).any(tile => floor_tiles(b).has(tile))
}

pub data Model { samples: List<Sample>, claims: Map<Arm, Size> = Map(), failed: Set<Size> = Set() }

// What the arm would try if it were alone, best first.
pub fn Model.wishes(self, arm: Arm) -> List<Size> {
  var wishes = List<Size>()
  for index, sample in @samples {
    if sample.reach.arms.has(arm) and not @failed.has(index) { wishes.push(index) }
  }

  wishes.sorted_by(index => -@samples[index].score)
}

pub fn Model.is_free(self, index: Size) -> Bool {
  not @claims.any((_, held) => clash(@samples[held], @samples[index]))
}

pub fn Model.claim_best(edit self, arm: Arm) -> Size? {
  wishes = @wishes(arm)
  best = copy try wishes.first_where(index => @is_free(index))
  @claims[arm] = best
  best
}

pub fn Model.release(edit self, arm: Arm) {
  @failed.add(@claims.swap_remove(arm) else panic("the arm holds a claim"))
}
