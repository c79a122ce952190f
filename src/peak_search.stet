// Finds each part's largest torque in one gear, at any working speed.
//
// Damping moves a peak away from the undamped resonances, so no fixed list of speeds is sure to
// meet it. This cuts the working range into ever shorter spans, and drops a span only when its
// bulge shows that nothing higher can be inside it.
import masks
import ./chain { Chain }
import ./engine { Engine }
import ./holzer { Row, lanes }
import ./peak { Peak, are_raised }
import ./vibration { Response }

// A tenth of what README.md promises.
const tolerance = 1e-7

// From one speed to another, in rpm.
data Span { low: F64, high: F64 }

// A span's ends, and the speeds between them that cut it into pieces, each take a lane.
const lanes_per_span = 8
const pieces_per_span = lanes_per_span - 1
const spans_per_sweep = lanes / lanes_per_span

// Raises each part's peak to its true one, unless that's no higher than the part's floor. A part
// with no floor isn't searched.
pub fn raise(chain: Chain, engine: Engine, floors: [F64?], edit peaks: [Peak]) {
  claim are_raised(peaks, old peaks)

  range = Span { low: engine.min_rpm, high: engine.max_rpm }
  var spans = List.filled_by(spans_per_sweep, i => Span {
    low: range.cut(i, spans_per_sweep),
    high: range.cut(i + 1, spans_per_sweep),
  })

  while not spans.is_empty() {
    var open = List<Span>()
    for batch in spans.chunks(spans_per_sweep) {
      open.append(open_pieces(chain, engine, batch, floors, edit peaks))
    }

    spans = open
  }
}

// The speed that's `i` of `count` equal steps along the span.
inline fn Span.cut(self, i: Int, count: Int) -> F64 {
  if i == count { @high } else { @low + (@high - @low) * F64(i) / F64(count) }
}

// Tries the speeds that cut the spans into pieces, and returns the pieces that need a closer look.
fn open_pieces(
  chain: Chain,
  engine: Engine,
  spans: [Span],
  floors: [F64?],
  edit peaks: [Peak],
) -> List<Span> {
  claim are_raised(peaks, old peaks)

  // Spare lanes repeat the last span.
  var rpm = [0.0; lanes]
  for k in 0..lanes {
    rpm[k] = spans[min(k / lanes_per_span, spans.size - 1)].cut(k % lanes_per_span, pieces_per_span)
  }

  response = vibration.response(chain, engine, rpm)
  damping = least_damping(chain)
  var is_open: u32 = 0
  for part, edit peak in peaks {
    floor = floors[part] else continue
    peak.consider_all(rpm, response.torques[part])
    bulges = bulges_of(response, rpm, part, damping)
    is_open |= open_lanes(rpm, response.torques[part], bulges, peak.rpm, max(floor, peak.torque))
  }

  var open = List<Span>()
  for k in 0..spans.size * lanes_per_span {
    if k % lanes_per_span < pieces_per_span and (is_open >> k) & 1 == 1 {
      open.push(Span { low: rpm[k], high: rpm[k + 1] })
    }
  }

  open
}

// Has a bit for each lane from whose speed to the next the torque might be above `to_beat`. Once
// that could only be within the tolerance, just the piece that has the peak stays open, to settle
// the peak's speed. That ends too, when the bulge is lost in rounding.
simd fn open_lanes(rpm: Row, torques: Row, bulges: Row, peak_rpm: F64, to_beat: F64) -> u32 {
  (next_rpm, next_torques) = (next_lanes(rpm), next_lanes(torques))
  masks.bitmask_x32(k => {
    // The factor is never more than exp(-bulge), and is far quicker to work out.
    lowest = to_beat * max(1.0 - bulges[k] / 8.0, 0.0).powi(8)
    has_peak = (rpm[k] <= peak_rpm) & (peak_rpm <= next_rpm[k])
    ((torques[k] > lowest) | (next_torques[k] > lowest)) & ((bulges[k] > tolerance) | has_peak)
  })
}

// From each lane's speed to the next, the part's torque stays within exp(bulge) times the larger of
// the two ends' torques. Here's why.
//
// One order's torque is the size of a ratio of polynomials in omega^2. The roots below the line are
// the whole chain's damped modes, and those above it are the modes of what's behind the part. Every
// root lies off the real axis, by an angle whose sine is at least `damping`. So against
// ln(omega^2), a root bends ln(torque) by no more than it turns its polynomial's phase, divided by
// `damping`. The lags add up those phases. A curve strays from its chord by at most a quarter of
// its width times its whole bend, and the width here is at most 2 (high - low) / low. Last, the
// orders' chords give torques whose sum is convex, and so is largest at an end.
simd fn bulges_of(response: Response, rpm: Row, part: Size, damping: F64) -> Row {
  (whole, behind) = (response.lags[0], response.lags[part + 1])
  (next_rpm, next_whole, next_behind) = (next_lanes(rpm), next_lanes(whole), next_lanes(behind))
  var bulges = [0.0; lanes]
  for k in 0..lanes {
    turn = (next_whole[k] - whole[k]) + (next_behind[k] - behind[k])
    bulges[k] = (next_rpm[k] - rpm[k]) * turn / (2.0 * rpm[k] * damping)
  }

  bulges
}

// Gives each lane the next one's value. The last keeps its own.
inline fn next_lanes(row: Row) -> Row {
  var next = row
  next[..lanes - 1].copy_from(row[1..])
  next
}

// The sine of the least angle that any shaft's complex stiffness has.
fn least_damping(chain: Chain) -> F64 {
  least = chain.shafts.map(shaft => shaft.loss_factor).min() else panic("there's a coupling")
  least / least.hypot(1.0)
}
