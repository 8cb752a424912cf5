// How far the pressure falls as taps are opened, and how much water they then get.
//
// A pipe loses pressure with the square of its flow, and has none left at its wide-open flow. A
// head or a tap gives its rated flow from one bar upward, and below that goes by the square root of
// the pressure. Pressures are in hundredths of a bar, and flows are in millilitres a tick.

pub const standing_pressure = 300
pub const full_flow_pressure = 100

// The wide-open flow of the cold tank's pump, in litres a minute.
pub const pump_flow = 50

// `share` is the thousandths of its rated flow that each open outlet gets.
pub data Flow { pressure: Int, share: Int }

// `wanted` is the open outlets' rated flow, `wide_open` is the pipe's or the pump's, and
// `available` is all the water that there is to be had.
pub fn flow(wanted: Int, wide_open: Int, available: Int) -> Flow {
  // The outlets never take more than there is between them.
  claim if wanted >= 0 and available >= 0 { 0 <= wanted * result.share <= available * 1000 }

  // However many are open in a real shed, none runs dry.
  claim if 600 <= wide_open <= 10_000 and 0 <= wanted <= 60_000 and available >= 600 {
    result.share >= 1
  }

  if wanted == 0 { return Flow { pressure: standing_pressure, share: 1000 } }

  strain = F64(wanted) / F64(wide_open)
  headroom = F64(standing_pressure) / F64(full_flow_pressure)
  balanced = (headroom / (1.0 + headroom * strain * strain)).sqrt()
  share = min((balanced * 1000.0).to_int_clamped(0, 1000), available * 1000 / wanted)
  if share < 1000 {
    return Flow { pressure: full_flow_pressure * share * share / 1_000_000, share }
  }

  left = F64(standing_pressure) * (1.0 - strain * strain)
  Flow { pressure: left.round().to_int_clamped(0, standing_pressure), share }
}
