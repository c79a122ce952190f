// Writes numbers straight into a report's bytes, just as `to_fixed` and "{x}" would show them.
// The usual ones need no Text of their own.

pub type Places = Int where 0 <= it <= 3

const scales = [1.0, 10.0, 100.0, 1000.0]

// Returns the digits of `x.to_fixed(places)` as a whole number, or none if it's too large to be
// sure of. A tie goes away from zero.
inline fn rounded(x: F64, places: Places) -> u64? {
  scaled = x.abs() * scales[places]
  if not scaled < 1e15 { return none }

  // The product was rounded, so it may only look like a tie. A fused operation isn't fooled.
  whole = scaled.floor()
  rounds_up = x.abs().mul_add(scales[places], -(whole + 0.5)) >= 0.0
  u64(whole.to_int_clamped(0, 1 << 50) + Int(rounds_up))
}

// Writes `x.to_fixed(places)` over the end of `out`.
pub inline fn put_fixed(edit out: [u8], x: F64, places: Places) {
  var left = rounded(x, places) else return put_text(edit out, x.to_fixed(places))
  var start = out.size
  if places > 0 {
    for _ in 0..places {
      start -= 1
      out[start] = '0' + u8(left % 10)
      left /= 10
    }

    start -= 1
    out[start] = '.'
  }

  start = put_whole(edit out[..start], left)
  if x < 0.0 { out[start - 1] = '-' }
}

pub inline fn fixed_size(x: F64, places: Places) -> Size {
  digits = rounded(x, places) else return x.to_fixed(places).size
  Int(x < 0.0) + max(digit_count(digits), places + 1) + Int(places > 0)
}

pub inline fn add_fixed(edit out: List<u8>, x: F64, places: Places) {
  out.grow_by(fixed_size(x, places), ' ')
  put_fixed(edit out, x, places)
}

pub fn percent(fraction: F64) -> Text { "{(100.0 * fraction).to_fixed(1)}%" }

// Writes "{x}" over the end of `out`.
pub inline fn put_shortest(edit out: [u8], x: F64) {
  if as_whole(x) is some(whole) {
    _ = put_whole(edit out, whole)
  } else {
    put_text(edit out, "{x}")
  }
}

pub inline fn shortest_size(x: F64) -> Size {
  if as_whole(x) is some(whole) { digit_count(whole) } else { "{x}".size }
}

inline fn as_whole(x: F64) -> u64? {
  whole = x.to_int_clamped(1, 1 << 40)
  if F64(whole) == x { u64(whole) } else { none }
}

// Returns where the digits start.
inline fn put_whole(edit out: [u8], whole: u64) -> Size {
  var left = whole, start = out.size
  loop {
    start -= 1
    out[start] = '0' + u8(left % 10)
    left /= 10
    if left == 0 { return start }
  }
}

const powers_of_ten = List.filled_by(20, i => u64(10).pow(i))

// A bit is worth 1233 / 4096 of a digit, which gives the count or one less.
inline fn digit_count(whole: u64) -> Size {
  at_least = ((whole | 1).bit_width() * 1233) >> 12
  at_least + Int((whole | 1) >= powers_of_ten[at_least])
}

fn put_text(edit out: [u8], text: Str) { out[out.size - text.size..].copy_from(text) }
