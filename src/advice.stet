// Works out how much trace an early signal needs.
import ./delays { Delay, Delays, ExactPicoseconds, Rate }
import ./geometry { Depth }
import ./sections { Section }

// Lengths of trace in whole micrometers. If the tolerance is finer than one micrometer's delay,
// there may be no length that's right, and then `least` is one more than `most`.
pub data ExtraLength { least: Int, most: Int }

// The delay that a length adds, in a Delay's units.
spec fn added_delay(micrometers: Int, rate: Rate) -> Int { micrometers * 1000 * rate.units }

pub fn extra_length(lead: Delay, tolerance: Delay, rate: Rate) -> ExtraLength {
  require lead > tolerance

  claim 1 <= result.least <= result.most + 1

  // The lengths in this range, and no others, bring the signal into tolerance without making it
  // later than the latest.
  claim every length: Int {
    (result.least <= length <= result.most)
      == (0 <= lead.units - added_delay(length, rate) <= tolerance.units)
  }

  per_micrometer = rate.units * 1000
  ExtraLength {
    least: (lead - tolerance).units.ceil_div(per_micrometer),
    most: lead.units / per_micrometer,
  }
}

expect extra_length(36, 3, 6) == ExtraLength { least: 5500, most: 6000 }
expect extra_length(3.000000001, 3, 6) == ExtraLength { least: 1, most: 500 }
expect extra_length(10, 0, 6) == ExtraLength { least: 1667, most: 1666 }

// Trace to add in one section, which delays all of its receivers. `rate` is its layer's.
pub data Addition { receivers: List<Size>, layer: Depth, rate: Rate, micrometers: Int }

// `still_early` has an item for each receiver: its lead after all the additions, unless that's
// within tolerance.
pub data Plan { additions: List<Addition>, still_early: List<Delay?> }

spec fn added_at(receiver: Int, additions: [Addition]) -> Int {
  additions.sum(one => if one.receivers.has(receiver) {
    added_delay(one.micrometers, one.rate)
  } else {
    0
  })
}

// The length is on a section's own layer, and delays a receiver that was early.
spec fn Addition.is_called_for(
  self,
  leads: [Delay],
  sections: [Section],
  tolerance: Delay,
  delays: Delays,
) -> Bool {
  @micrometers > 0
    and @rate == delays.rate_at(@layer)
    and (any section in sections { section.receivers == @receivers and section.layer == @layer })
    and any i, lead in leads { @receivers.has(i) and lead > tolerance }
}

// Advises a signal that has these leads at its receivers, taking its sections in order.
pub fn plan_for(leads: [Delay], sections: [Section], tolerance: Delay, delays: Delays) -> Plan {
  // With all the lengths added together, it's nowhere later than the latest, and it's within
  // tolerance just where it isn't called still early.
  claim result.still_early.size == leads.size and every i, lead in leads {
    left = lead.units - added_at(i, result.additions)
    if result.still_early[i] is some(rest) {
      rest.units == left > tolerance.units
    } else {
      0 <= left <= tolerance.units
    }
  }

  claim every addition in result.additions {
    addition.is_called_for(leads, sections, tolerance, delays)
  }

  var remaining = copy leads, additions = List<Addition>()
  for section in sections {
    invariant remaining.size == leads.size and every i, lead in leads {
      remaining[i].units == lead.units - added_at(i, additions) and remaining[i] <= lead
    }

    layer = section.layer else continue
    rate = delays.rate_at(layer)
    micrometers =
      length_for(section.receivers.map(i => remaining[i]), tolerance, rate) else continue
    addition = Addition { receivers: section.receivers, layer, rate, micrometers }
    delay_receivers(
      edit remaining,
      section,
      ExactPicoseconds.units(micrometers * 1000 * rate.units),
    )
    additions.push(addition)
  }

  Plan { additions, still_early: remaining.map(lead => if lead > tolerance { lead } else { none }) }
}

fn delay_receivers(edit leads: [Delay], section: Section, added: Delay) {
  claim every i, lead in leads {
    lead.units == (old leads)[i].units - if section.receivers.has(i) { added.units } else { 0 }
  }

  for receiver in section.receivers { leads[receiver] -= added }
}

spec fn fits(length: Int, leads: [Delay], rate: Rate) -> Bool {
  every lead in leads { added_delay(length, rate) <= lead.units }
}

// The length for a section whose receivers have these leads, or none if it would be needless.
fn length_for(leads: [Delay], tolerance: Delay, rate: Rate) -> Int? {
  require not leads.is_empty()

  claim if result is some(length) {
    length > 0 and fits(length, leads, rate) and not fits(length + 1, leads, rate)
  }

  // The longest that fits is advised just if they're all early, or it brings one into tolerance.
  claim every length: Int {
    if length > 0 and fits(length, leads, rate) and not fits(length + 1, leads, rate) {
      (result == length)
        == ((every lead in leads { lead > tolerance }) or any lead in leads {
          lead.units - added_delay(length, rate) <= tolerance.units < lead.units
        })
    }
  }

  least = leads.min() else panic("a section has a receiver")
  per_micrometer = rate.units * 1000
  length = least.units / per_micrometer
  added = ExactPicoseconds.units(length * per_micrometer)
  is_needed = least > tolerance or leads.any(lead => lead - added <= tolerance < lead)
  if length > 0 and is_needed { length } else { none }
}

test "a section gets the most that makes none of its receivers late" {
  expect length_for([36, 12.005999999], 3, 6) == 2000
  expect length_for([0.005999999, 36], 0, 6) is none
}

test "a receiver that passes is only delayed to bring another into tolerance" {
  expect length_for([3, 6], 3, 6) == 500
  expect length_for([3, 6.000000001], 3, 6) is none
  expect length_for([3.000000001, 36], 3, 6) == 500
  expect length_for([3, 3], 3, 6) is none
}
