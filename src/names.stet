// The names of a page of couplings, packed into one text.
import unicode
import ./catalog { Coupling }

pub type Names {
  bytes: List<u8>,
  // Name i runs from bounds[i] to bounds[i + 1].
  bounds: List<u32>,
  is_ascii: Bool,
}

pub fn Names.of(couplings: [Coupling]) -> Names {
  var bytes = List<u8>(), bounds = List<u32>()
  bytes.reserve_exact(couplings.sum(coupling => coupling.name.size))
  bounds.reserve_exact(couplings.size + 1)
  bounds.push(0)
  for coupling in couplings {
    bytes.extend(coupling.name)
    bounds.push(u32(bytes.size))
  }

  Names { is_ascii: bytes.is_ascii(), bytes, bounds }
}

pub fn Names.count(self) -> Size { @bounds.size - 1 }

pub inline fn Names.at(self, i: Size) -> [u8] { @bytes[@bounds[i]..@bounds[i + 1]] }

// The columns that a name takes in a terminal.
pub inline fn Names.width(self, i: Size) -> Size {
  if @is_ascii { @at(i).size } else { unicode.display_width(@at(i).utf8() else panic("it's text")) }
}

// A name can only be fetched ahead once its bounds have been.
pub inline fn Names.prefetch_bounds(self, i: Size) { @bounds.prefetch(i) }

pub inline fn Names.prefetch(self, i: Size) { @bytes.prefetch(@bounds[i]) }
