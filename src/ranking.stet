// Puts a catalog's couplings in order of their margins.
import parallel
import ./engine { Engine }
import ./keys
import ./results { Entry }

pub data Place { page: Size, row: Size }

// Every coupling's place, with the widest margin first, and ties in the catalog's order.
pub type Ranking { keys: List<u64>, layout: Layout }

// A key has a coupling's place in its low bits, and as much of its margin as fits above them.
type Layout { row_bits: Bits, place_bits: Bits }

// A page or a row has to fit a Size.
type Bits = Int where 0 <= it <= 56

pub fn Ranking.count(self) -> Size { @keys.size }

pub inline fn Ranking.place(self, rank: Size) -> Place {
  require rank < @count()
  claim never panics

  @layout.place_in(@keys[rank])
}

inline fn Layout.place_in(self, key: u64) -> Place {
  claim never panics

  place = key & ((u64(1) << @place_bits) - 1)
  Place { page: Int(place >> @row_bits), row: Int(place & ((u64(1) << @row_bits) - 1)) }
}

inline fn Layout.key(self, above: u64, place: Place) -> u64 {
  proved require @fits(place)
  claim @place_in(result) == place

  prove (place.page << @row_bits) + place.row < 1 << @place_bits
  joined(above, @place_bits, joined(u64(place.page), @row_bits, u64(place.row)))
}

inline fn joined(high: u64, bits: Bits, low: u64) -> u64 {
  proved require low < 1 << bits
  claim result >> bits == high and result & ((u64(1) << bits) - 1) == low
  claim result == (high << bits) + low

  (high << bits) | low
}

spec fn Layout.fits(self, place: Place) -> Bool {
  @row_bits <= @place_bits
    and place.row < 1 << @row_bits
    and place.page < 1 << (@place_bits - @row_bits)
}

pub spec fn is_place_in(pages: [List<Entry>], place: Place) -> Bool {
  place.page < pages.size and place.row < pages[place.page].size
}

// Each coupling's place is in the ranking once, and nothing else is.
pub spec fn Ranking.has_each_once(self, pages: [List<Entry>]) -> Bool {
  are_keys_of(@keys, @layout, pages)
}

spec fn are_keys_of(all: [u64], layout: Layout, pages: [List<Entry>]) -> Bool {
  (every key in all { is_place_in(pages, layout.place_in(key)) })
    and (every place: Place {
      if is_place_in(pages, place) {
        any key in all { layout.place_in(key) == place }
      }
    })
    and all.all_distinct(key => layout.place_in(key))
}

pub fn Ranking.of(pages: [List<Entry>], engine: Engine) -> Ranking {
  claim result.has_each_once(pages)

  var bounds: List<Int> = [0], most_rows = 0
  for done, entries in pages {
    invariant are_bounds(bounds, pages[..done]) and most_rows >= 0

    bounds.push(bounds[bounds.size - 1] + entries.size)
    most_rows = max(most_rows, entries.size)
  }

  row_bits = u64(most_rows).bit_width()
  layout = Layout { row_bits, place_bits: row_bits + u64(pages.size).bit_width() }
  var packed = List.filled(bounds[pages.size], u64(0))
  spans = parallel.map_parts(edit packed, bounds, (page, edit part) => {
    for row, entry in pages[page] { part[row] = narrowness(engine, entry) }
    (part.min() else u64.max_value(), part.max() else 0)
  })

  least = spans.map(span => span.0).min() else 0
  most = spans.map(span => span.1).max() else 0
  dropped_bits = max((most - least).bit_width() + layout.place_bits - 64, 0)
  add_places(edit packed, layout, pages, bounds, least, dropped_bits)

  spec unsorted = packed
  keys.sort(edit packed)
  if dropped_bits > 0 { settle_near_ties(edit packed, layout, pages, engine) }
  proof reordered_keys(packed, unsorted, layout, pages)
  Ranking { keys: packed, layout }
}

// Page p's couplings run from bounds[p] to bounds[p + 1].
spec fn are_bounds(bounds: [Int], pages: [List<Entry>]) -> Bool {
  bounds.size == pages.size + 1
    and bounds[0] == 0
    and (every p, page in pages { bounds[p + 1] == bounds[p] + page.size })
    and every q in 0..bounds.size {
      every p in 0..q { bounds[p] <= bounds[q] }
    }
}

// Turns each coupling's narrowness into its key.
fn add_places(
  edit packed: [u64],
  layout: Layout,
  _pages: [List<Entry>],
  bounds: [Int],
  least: u64,
  dropped_bits: Int,
) {
  proved require are_bounds(bounds, _pages) and packed.size == bounds[_pages.size]
  proved require every place: Place {
    if is_place_in(_pages, place) { layout.fits(place) }
  }

  claim are_keys_of(packed, layout, _pages)

  parallel.parts(edit packed, bounds, (page, edit part) => {
    invariant every i in 0..bounds[page] {
      place = layout.place_in(packed[i])
      is_place_in(_pages, place) and bounds[place.page] + place.row == i
    }

    for row in 0..part.size {
      invariant every done in 0..row { layout.place_in(part[done]) == Place { page, row: done } }

      part[row] = layout.key((part[row] - least) >> dropped_bits, Place { page, row })
    }
  })

  prove every place: Place {
    if is_place_in(_pages, place) {
      0 <= bounds[place.page] + place.row < packed.size
        and layout.place_in(packed[bounds[place.page] + place.row]) == place
    }
  }
}

proof fn reordered_keys(after: [u64], before: [u64], layout: Layout, pages: [List<Entry>]) {
  require is_permutation(after, before), are_keys_of(before, layout, pages)
  claim are_keys_of(after, layout, pages)
}

// A number that rises as the margin narrows.
inline fn narrowness(engine: Engine, entry: Entry) -> u64 {
  ~engine.margin_at(entry.rpm).ordered_bits()
}

// Sorts each run of couplings whose keys hold the same part of their margins, by the whole margin.
fn settle_near_ties(edit sorted: [u64], layout: Layout, pages: [List<Entry>], engine: Engine) {
  claim is_permutation(sorted, old sorted)

  var start = 0
  for end in 1..sorted.size + 1 {
    if end < sorted.size and (sorted[end] ^ sorted[start]) >> layout.place_bits == 0 { continue }

    if end - start > 1 {
      sorted[start..end].sort_by(key => {
        place = layout.place_in(key)
        narrowness(engine, pages[place.page][place.row])
      })
    }

    start = end
  }
}
