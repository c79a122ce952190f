// Puts a catalog's couplings in order of their margins.
import parallel
import ./engine { Engine }
import ./keys
import ./results { Entry }

pub data Place { page: Size, row: Size }

// Every coupling's place, with the widest margin first, and ties in the catalog's order.
pub type Ranking { keys: List<u64>, layout: Layout }

// A key has a coupling's place in its low bits, and as much of its margin as fits above them.
type Layout { row_bits: Bits, place_bits: Bits }

type Bits = Int where 0 <= it < 64

pub fn Ranking.count(self) -> Size { @keys.size }

pub inline fn Ranking.place(self, rank: Size) -> Place { @layout.place_in(@keys[rank]) }

inline fn Layout.place_in(self, key: u64) -> Place {
  place = key & ((u64(1) << @place_bits) - 1)
  Place { page: Int(place >> @row_bits), row: Int(place & ((u64(1) << @row_bits) - 1)) }
}

pub fn Ranking.of(pages: [List<Entry>], engine: Engine) -> Ranking {
  var bounds: List<Int> = [0], most_rows = 0
  for entries in pages {
    bounds.push(bounds[bounds.size - 1] + entries.size)
    most_rows = max(most_rows, entries.size)
  }

  row_bits = u64(most_rows).bit_width()
  place_bits = row_bits + u64(pages.size).bit_width()
  var packed = List.filled(bounds[pages.size], u64(0))
  spans = parallel.map_parts(edit packed, bounds, (page, edit part) => {
    for row, entry in pages[page] { part[row] = narrowness(engine, entry) }
    (part.min() else u64.max_value(), part.max() else 0)
  })

  least = spans.map(span => span.0).min() else 0
  most = spans.map(span => span.1).max() else 0
  dropped_bits = max((most - least).bit_width() + place_bits - 64, 0)
  parallel.parts(edit packed, bounds, (page, edit part) => {
    for row, edit key in part {
      key = ((key - least) >> dropped_bits << place_bits) | (u64(page) << row_bits) | u64(row)
    }
  })

  keys.sort(edit packed)
  layout = Layout { row_bits, place_bits }
  if dropped_bits > 0 { settle_near_ties(edit packed, layout, pages, engine) }
  Ranking { keys: packed, layout }
}

// A number that rises as the margin narrows.
inline fn narrowness(engine: Engine, entry: Entry) -> u64 {
  ~engine.margin_at(entry.rpm).ordered_bits()
}

// Sorts each run of couplings whose keys hold the same part of their margins, by the whole margin.
fn settle_near_ties(edit sorted: [u64], layout: Layout, pages: [List<Entry>], engine: Engine) {
  var start = 0
  for end in 1..=sorted.size {
    if end < sorted.size and (sorted[end] ^ sorted[start]) >> layout.place_bits == 0 { continue }

    if end - start > 1 {
      sorted[start..end].sort_by(key => {
        place = layout.place_in(key)
        narrowness(engine, pages[place.page][place.row])
      })
    }

    start = end
  }
}
