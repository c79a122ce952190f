// The names of a page of couplings, packed into one text.
import parallel
import unicode
import xxh
import ./catalog { Coupling }
import ./keys

pub type Names {
  bytes: List<u8>,
  // Name i runs from bounds[i] to bounds[i + 1].
  bounds: List<u32>,
  is_ascii: Bool,
}

pub fn Names.of(couplings: [Coupling]) -> Names {
  claim every i, coupling in couplings { result.name(i) == coupling.name.bytes }

  var bytes = List<u8>(), bounds = List<u32>()
  bytes.reserve_exact(couplings.sum(coupling => coupling.name.size))
  bounds.reserve_exact(couplings.size + 1)
  bounds.push(0)
  for done, coupling in couplings {
    invariant bounds.size == done + 1 and bounds[done] == bytes.size
    invariant every i in 0..done {
      bounds[i] <= bounds[i + 1] <= bytes.size
        and bytes[bounds[i]..bounds[i + 1]] == couplings[i].name.bytes
    }

    bytes.extend(coupling.name)
    bounds.push(u32(bytes.size))
  }

  Names { is_ascii: bytes.is_ascii(), bytes, bounds }
}

pub fn Names.count(self) -> Size { @bounds.size - 1 }

pub inline fn Names.at(self, i: Size) -> [u8] {
  claim result == @name(i)

  @bytes[@bounds[i]..@bounds[i + 1]]
}

// The same for claims, which need an answer for any position.
pub spec fn Names.name(self, i: Int) -> [u8] {
  if @bounds.get(i) is some(start)
      and @bounds.get(i + 1) is some(end)
      and start <= end <= @bytes.size {
    @bytes[start..end]
  } else {
    []
  }
}

// The columns that a name takes in a terminal.
pub inline fn Names.width(self, i: Size) -> Size {
  if @is_ascii { @at(i).size } else { unicode.display_width(@at(i).utf8() else panic("it's text")) }
}

// A name can only be fetched ahead once its bounds have been.
pub inline fn Names.prefetch_bounds(self, i: Size) { @bounds.prefetch(i) }

pub inline fn Names.prefetch(self, i: Size) { @bytes.prefetch(@bounds[i]) }

// Returns false if a name is used twice, and very rarely if two names only share a hash.
pub fn are_surely_distinct(pages: [Names]) -> Bool {
  var bounds: List<Int> = [0]
  for page in pages { bounds.push(bounds[bounds.size - 1] + page.count()) }

  var hashes = List.filled(bounds[pages.size], u64(0))
  parallel.parts(edit hashes, bounds, (page, edit part) => {
    for i, edit hash in part { hash = xxh.xxh64(pages[page].at(i)) }
  })

  keys.sort(edit hashes)
  var repeats = 0
  for i in 1..hashes.size { repeats += Int(hashes[i - 1] == hashes[i]) }
  repeats == 0
}
