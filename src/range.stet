// How long it will be until something happens.
import ./plan { Seconds }

pub type Range {
  pub readonly earliest: Seconds,
  pub readonly likely: Seconds,
  pub readonly latest: Seconds,
}
  // The likely time always lies between the two bounds, and none is in the past.
  claim 0 <= @earliest <= @likely <= @latest

pub fn Range.exactly(time: Seconds) -> Range {
  proved require time >= 0

  Range { earliest: time, likely: time, latest: time }
}

// For something that's likely to come as soon as it can, unless a call that's yet to arrive holds
// it up.
pub fn Range.likely_at_earliest(earliest: Seconds, latest: Seconds) -> Range {
  proved require 0 <= earliest <= latest

  Range { earliest, likely: earliest, latest }
}

// The time left in a green that has to run for `required`. Its vehicles are likely to want
// `wanted`, but can't extend it past `limit`, which doesn't cut short what's required.
pub fn Range.of_green(required: Seconds, wanted: Seconds, limit: Seconds) -> Range {
  proved require required >= 0

  Range {
    earliest: required,
    likely: max(required, min(wanted, limit)),
    latest: max(required, limit),
  }
}

pub fn Range.plus(self, other: Range) -> Range {
  Range {
    earliest: @earliest + other.earliest,
    likely: @likely + other.likely,
    latest: @latest + other.latest,
  }
}

pub fn Range.at_most(self, limit: Seconds) -> Range {
  proved require limit >= 0

  Range {
    earliest: min(@earliest, limit),
    likely: min(@likely, limit),
    latest: min(@latest, limit),
  }
}
