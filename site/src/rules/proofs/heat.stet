// Why the hot tank stays in layers when water is drawn off.
part of heat

spec fn rising_into(at: Int, layers: [Int], part: Int, whole: Int) -> Int {
  if 0 < at <= layers.size and whole > 0 { layers[at - 1] * part / whole } else { 0 }
}

spec fn after_draw(at: Int, layers: [Int], part: Int, whole: Int) -> Int {
  require 0 <= at < layers.size

  layers[at] - rising_into(at + 1, layers, part, whole) + rising_into(at, layers, part, whole)
}

// A hotter layer passes more heat up than a cooler one, and still keeps more.
proof fn hotter_keeps_more(cool: Int, hot: Int, part: Int, whole: Int) {
  require 0 <= cool <= hot and 0 <= part <= whole and whole > 0
  claim 0 <= cool * part / whole <= hot * part / whole
  claim 0 <= cool - cool * part / whole <= hot - hot * part / whole
}

proof fn stays_layered(before: [Int], after: [Int], part: Int, whole: Int, full: Int) {
  require 0 <= part <= whole and whole > 0 and are_layered(before, full)
  require after.size == before.size
  require every at in 0..after.size { after[at] == after_draw(at, before, part, whole) }
  claim are_layered(after, full)

  prove every upper in 0..after.size {
    every lower in 0..upper { after[lower] <= after[upper] }
  } by {
    hotter_keeps_more(before[lower], before[upper], part, whole)
    hotter_keeps_more(before[max(lower - 1, 0)], before[upper - 1], part, whole)
  }
}
