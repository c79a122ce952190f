// The largest torque that has been found so far in one part, in one gear.
import ./holzer { Row, lanes }
import ./quantity { Quantity }

pub type Finite = F64 where it.is_finite()

// `part` is a position in the closed chain, and `torque` is in that part's own N m.
pub data Peak { gear: Size, part: Size, limit: Quantity?, rpm: F64, torque: Finite }

// One gear's peaks, with one for each part of its chain, from the engine on. Every gear's chain
// starts at the engine, so a part has the same position in each gear that has it.
pub type GearPeaks = List<Peak>

pub inline fn Peak.consider_all(edit self, rpm: Row, torques: Row) {
  claim @limit == old @limit and old @torque <= @torque
  claim every k in 0..lanes { torques[k] <= @torque }

  for k in 0..lanes { @consider(rpm[k], torques[k]) }
}

// A tie goes to the lower speed. A torque that isn't a number is never passed over, and so panics.
inline fn Peak.consider(edit self, rpm: F64, torque: F64) {
  if torque < @torque or (torque == @torque and rpm >= @rpm) { return }
  (@rpm, @torque) = (rpm, torque)
}

// Each peak is the same part's as before, and is no lower.
pub spec fn are_raised(after: [Peak], before: [Peak]) -> Bool {
  after.size == before.size and every i, peak in after {
    peak.limit == before[i].limit and before[i].torque <= peak.torque
  }
}

// No peak is above this share of its part's limit.
pub spec fn are_within(peaks: [Peak], share: F64) -> Bool {
  every peak in peaks {
    if peak.limit is some(limit) { peak.torque / limit <= share }
  }
}

pub proof fn lower_is_within(raised: [Peak], lower: [Peak], share: F64) {
  require are_raised(raised, lower), are_within(raised, share)
  claim are_within(lower, share)

  prove every i, peak in lower {
    if peak.limit is some(limit) { peak.torque / limit <= raised[i].torque / limit }
  } by {
    if lower[i].limit is some(limit) { less_is_lighter(lower[i].torque, raised[i].torque, limit) }
  }
}

pub proof fn less_is_lighter(less: F64, more: F64, limit: Quantity) {
  require less <= more
  claim less / limit <= more / limit
}
