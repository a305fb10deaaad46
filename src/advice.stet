// Works out how much trace an early signal needs.
import ./delays { Delay, Rate }

// Lengths of trace in whole micrometers. If the tolerance is finer than one micrometer's delay,
// there may be no length that's right, and then `least` is one more than `most`.
pub data ExtraLength { least: Int, most: Int }

// The delay that a length adds, in a Delay's units.
spec fn added_delay(micrometers: Int, rate: Rate) -> Int { micrometers * 1000 * rate.units }

pub fn extra_length(lead: Delay, tolerance: Delay, rate: Rate) -> ExtraLength {
  require lead > tolerance

  claim 1 <= result.least <= result.most + 1

  // The lengths in this range, and no others, bring the signal into tolerance without making it
  // later than the latest.
  claim every length: Int {
    (result.least <= length <= result.most)
      == (0 <= lead.units - added_delay(length, rate) <= tolerance.units)
  }

  per_micrometer = rate.units * 1000
  ExtraLength {
    least: (lead - tolerance).units.ceil_div(per_micrometer),
    most: lead.units / per_micrometer,
  }
}

expect extra_length(36, 3, 6) == ExtraLength { least: 5500, most: 6000 }
expect extra_length(3.000000001, 3, 6) == ExtraLength { least: 1, most: 500 }
expect extra_length(10, 0, 6) == ExtraLength { least: 1667, most: 1666 }
