// Rounding two numbers moves the distance between them by at most a thousandth.
part of rounded_edges

proof fn rounding_keeps_order(
  end: Fraction,
  rounded_end: Int,
  start: Fraction,
  rounded_start: Int,
  gap: Int,
) {
  require rounds_to(end, rounded_end), rounds_to(start, rounded_start), gap >= 0

  claim if rounded_end + gap > rounded_start { is_beyond(end, start, -gap) }
  claim if is_beyond(end, start, 1 - gap) { rounded_end + gap > rounded_start }
}
