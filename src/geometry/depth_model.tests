// A slow model of an overlap's depth, by the numbers as written. It works on corners in floats, and
// shares no logic with the program.
import random
import ../comparison { Comparison }
import ../margin { Margin }
import ../millimeters { Millimeters }
import ../reading/recording
import ../tests/helpers/footprints { collide }
import ../tests/helpers/frames { by_center, by_edges, frame, grasp_on }
import ./footprint { Footprint }

data Point { x: F64, y: F64 }
type Form = edges | degrees | radians
data Jaws { form: Form, center: Point, length: F64, width: F64, degrees: F64 }

fn Jaws.corners(self) -> List<Point> {
  angle = @degrees.to_radians()
  [(1.0, 1.0), (1.0, -1.0), (-1.0, 1.0), (-1.0, -1.0)].map(((ahead, aside)) => Point {
    x: @center.x + (ahead * @length * angle.cos() - aside * @width * angle.sin()) / 2.0,
    y: @center.y + (ahead * @length * angle.sin() + aside * @width * angle.cos()) / 2.0,
  })
}

fn Jaws.written(self) -> Text {
  (x, y) = (@center.x, @center.y)
  if @form is :edges {
    return by_edges(
      ("{x - @length / 2.0}", "{x + @length / 2.0}"),
      ("{y - @width / 2.0}", "{y + @width / 2.0}"),
    )
  }

  angle = if @form is :radians { @degrees.to_radians() } else { @degrees }
  by_center("{x}", "{angle}", unit: @form.name, size: ("{@length}", "{@width}"), y: "{y}")
}

// What the program makes of it.
fn Jaws.read(self, margin: Margin = 0, bounding_boxes: Bool = false) -> Footprint {
  recorded = recording.parse_frame(frame([grasp_on("bolt", @written())]))[0].footprint
  Comparison { margin, bounding_boxes }.footprint(recorded)
}

// The slides that leave them touching or overlapping fill a polygon, whose corners are among these
// differences. The depth is the distance to its nearest side, and is below 0 if they lie apart.
fn depth(a: Jaws, b: Jaws) -> F64 {
  slides = a.corners().flat_map(p => b.corners().map(q => Point { x: p.x - q.x, y: p.y - q.y }))
  var shortest = F64.infinity()
  for from in slides {
    for to in slides {
      size = (to.x - from.x).hypot(to.y - from.y)
      if size < 1e-6 { continue }
      var furthest = -F64.infinity()
      for slide in slides {
        furthest = max(furthest, (slide.x * (to.y - from.y) - slide.y * (to.x - from.x)) / size)
      }

      shortest = min(shortest, furthest)
    }
  }

  shortest
}

// Slides `b` from the center of `a` along the heading, for as long as it's near. Returns it just
// before the point where that ends, and just after.
fn slide_while(a: Jaws, b: Jaws, heading: F64, is_near: fn(Jaws) -> Bool) -> (Jaws, Jaws) {
  var deeper = Jaws { ..b, center: a.center }, shallower = b, step = 16_384.0
  while step > 1e-6 {
    center = Point {
      x: deeper.center.x + step * heading.cos(),
      y: deeper.center.y + step * heading.sin(),
    }

    moved = Jaws { ..b, center }
    if is_near(moved) { deeper = moved } else { shallower = moved }
    step /= 2.0
  }

  (deeper, shallower)
}

// The same, until the depth is down to `wanted`.
fn slide_out(a: Jaws, b: Jaws, heading: F64, wanted: F64) -> (Jaws, Jaws) {
  slide_while(a, b, heading, moved => depth(a, moved) > wanted)
}

// Sizes are spread evenly over their orders of magnitude. Right angles are common, and so are
// angles that just miss one.
fn random_jaws(edit rng: random.Rng, form: Form) -> Jaws {
  least = if form is :edges { 0.002 } else { 1.0 }
  square = F64(rng.below(7) - 3) * 90.0
  degrees = match rng.below(3) {
    _ if form is :edges => 0.0
    0 => square
    1 => square + (rng.float() - 0.5) * 10.0.pow(-6.0 * rng.float())
    else => 720.0 * rng.float() - 360.0
  }

  Jaws {
    form,
    center: Point { x: 160_000.0 * (rng.float() - 0.5), y: 160_000.0 * (rng.float() - 0.5) },
    length: least * (10_000.0 / least).pow(rng.float()),
    width: least * (10_000.0 / least).pow(rng.float()),
    degrees,
  }
}

// A pair of which at least one is turned, and a heading to slide the second along.
fn random_pair(seed: u64) -> (Jaws, Jaws, F64) {
  var rng = random.new(seed)
  a = random_jaws(edit rng, if rng.below(2) == 0 { :degrees } else { :radians })
  b = random_jaws(edit rng, Form.all[rng.below(3)])
  (a, b, 6.3 * rng.float())
}

test "as written, a depth of 0.001 mm is no overlap, and one of just over 0.01 mm is" (seed: u64) {
  (a, b, heading) = random_pair(seed)
  expect collide(a.read(), slide_out(a, b, heading, 0.01).0.read())
  expect not collide(a.read(), slide_out(a, b, heading, 0.001).1.read())
}

fn Jaws.boxed(self) -> Jaws {
  corners = @corners()
  length = 2.0 * (corners.map(corner => corner.x - @center.x).max() else panic("it has corners"))
  width = 2.0 * (corners.map(corner => corner.y - @center.y).max() else panic("it has corners"))
  Jaws { ..self, length, width, degrees: 0.0 }
}

test "bounding boxes overlap at just over 0.01 mm deep, and not at 0.001 mm" (seed: u64) {
  (a, b, heading) = random_pair(seed)
  deep = Jaws { ..b, center: slide_out(a.boxed(), b.boxed(), heading, 0.01).0.center }
  shallow = Jaws { ..b, center: slide_out(a.boxed(), b.boxed(), heading, 0.001).1.center }
  expect collide(a.read().as_box(), deep.read().as_box())
  expect not collide(a.read().as_box(), shallow.read().as_box())
}

test "where either answer will do, jaws that overlap have boxes that do" (seed: u64) {
  (a, b, heading) = random_pair(seed)
  for wanted in [0.0055, 0.0065] {
    other = slide_out(a, b, heading, wanted).0.read()
    if collide(a.read(), other) { expect collide(a.read().as_box(), other.as_box()) }
  }
}

// These are spread evenly over their orders of magnitude too, and the largest is common.
fn random_margin(seed: u64) -> Margin {
  var rng = random.new(~seed)
  thousandths = if rng.below(8) == 0 { 1e6 } else { 1e6.pow(rng.float()) }
  Millimeters.units(thousandths.round().to_int() else panic("it's finite"))
}

fn Jaws.widened(self, margin: Margin) -> Jaws {
  Jaws { ..self, length: @length + 2.0 * F64(margin), width: @width + 2.0 * F64(margin) }
}

fn collide_with(margin: Margin, as_boxes: Bool, a: Jaws, b: Jaws) -> Bool {
  collide(a.read(margin, as_boxes), b.read(margin, as_boxes))
}

test "widened jaws and their boxes overlap at just over 0.01 mm deep, and not at 0.001 mm" (
  seed: u64,
  as_boxes: Bool,
) {
  (a, b, heading) = random_pair(seed)
  margin = random_margin(seed)
  (wide_a, wide_b) = (a.widened(margin), b.widened(margin))
  (one, other) = if as_boxes { (wide_a.boxed(), wide_b.boxed()) } else { (wide_a, wide_b) }
  deep = Jaws { ..b, center: slide_out(one, other, heading, 0.01).0.center }
  shallow = Jaws { ..b, center: slide_out(one, other, heading, 0.001).1.center }
  expect collide_with(margin, as_boxes, a, deep)
  expect not collide_with(margin, as_boxes, a, shallow)
}

fn Jaws.distance_to(self, point: Point) -> F64 {
  (x, y, angle) = (point.x - @center.x, point.y - @center.y, @degrees.to_radians())
  ahead = (x * angle.cos() + y * angle.sin()).abs() - @length / 2.0
  aside = (y * angle.cos() - x * angle.sin()).abs() - @width / 2.0
  max(ahead, 0.0).hypot(max(aside, 0.0))
}

// The distance between their nearest points, or minus the depth if they overlap.
fn gap(a: Jaws, b: Jaws) -> F64 {
  if depth(a, b) > 0.0 { return -depth(a, b) }
  distances = a.corners().map(p => b.distance_to(p)) + b.corners().map(p => a.distance_to(p))
  distances.min() else panic("they have corners")
}

test "jaws that are closer than twice the margin, less 0.01 mm, overlap" (seed: u64, form: Form) {
  (_, b, heading) = random_pair(seed)
  var rng = random.new(seed +% 1)
  a = random_jaws(edit rng, form)
  margin = random_margin(seed)
  (near, _) = slide_while(a, b, heading, moved => gap(a, moved) < 2.0 * F64(margin) - 0.01)
  for as_boxes in [false, true] { expect collide_with(margin, as_boxes, a, near) }
}
