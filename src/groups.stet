// Groups of couplings that have the same resonances, numbered from 0, with an example of each.
import ./bands { Bands }
import ./catalog { Coupling }

pub type Groups {
  pub readonly bands: ProofOnly<Bands>,
  pub readonly examples: List<Coupling> = [],
  numbers: Map<List<Int>, u32> = Map(),
}
  claim @numbers.size == @examples.size
  claim every i, entry in @numbers.entry_list() {
    entry.value == i and entry.key == @bands.key_of(@examples[i])
  }

// The coupling belongs in this group, since it has the same key as the group's example.
pub spec fn Groups.has(self, number: u32, coupling: Coupling) -> Bool {
  @examples.get(number) is some(example) and @bands.key_of(example) == @bands.key_of(coupling)
}

// Every group of the earlier ones is still there, with the same number and example.
pub spec fn Groups.extends(self, earlier: Groups) -> Bool {
  identical(@bands, earlier.bands)
    and earlier.examples.size <= @examples.size
    and every i, example in earlier.examples { identical(@examples[i], example) }
}

pub fn Groups.new(bands: Bands) -> Groups {
  claim identical(result.bands, bands)

  Groups { bands: proof_only(bands) }
}

pub fn Groups.number_of(edit self, key: [Int], coupling: Coupling) -> u32 {
  proved require key == @bands.key_of(coupling)
  claim @has(result, coupling) and @extends(old self)

  if @numbers.get(key) is some(number) { return number }

  number = u32(@examples.size)
  @numbers[key] = number
  @examples.push(coupling)
  number
}

// Adds any of the other groups that are new, and returns the number that each of them has here.
pub fn Groups.merge(edit self, other: Groups) -> List<u32> {
  proved require identical(other.bands, @bands)
  claim @extends(old self) and result.size == other.examples.size
  claim every i, number in result { @has(number, other.examples[i]) }

  var numbers = List<u32>()
  for done, entry in other.numbers.entry_list() {
    invariant @extends(old self) and numbers.size == done

    numbers.push(@number_of(entry.key, other.examples[entry.value]))
  }

  numbers
}
