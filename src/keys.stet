// Sorts long lists of numbers in place, on several cores.
import parallel
import sorted/numbers

const fewest_to_split = 16_384
const most_parts = 8

pub fn sort(edit keys: [u64]) {
  claim is_permutation(keys, old keys) and keys.is_sorted()

  sort_in_parts(edit keys, most_parts, fewest_to_split)
}

fn sort_in_parts(edit keys: [u64], parts: Int, fewest: Int) {
  claim is_permutation(keys, old keys) and keys.is_sorted()

  if parts == 1 or keys.size < fewest { return numbers.sort_u64s(edit keys) }

  keys.edit_split(split_near_median(edit keys), (edit lower, edit upper) => {
    _ = parallel.both_complete(
      () => sort_in_parts(edit lower, parts / 2, fewest),
      () => sort_in_parts(edit upper, parts / 2, fewest),
    )
  })
}

// Moves about half of the keys to the front, all less than the rest, and returns how many.
fn split_near_median(edit keys: [u64]) -> Size {
  claim is_permutation(keys, old keys) and result <= keys.size
  claim every low in keys[..result] {
    every high in keys[result..] { low < high }
  }

  var sample = List.filled_by(255, i => keys[i * keys.size / 255])
  numbers.sort_u64s(edit sample)
  median = sample[sample.size / 2]

  // Swapping every key, whichever side it's on, needs no branch.
  var lower = 0
  for i in 0..keys.size {
    invariant is_permutation(keys, old keys) and 0 <= lower <= i
    invariant every j in 0..i { (keys[j] < median) == (j < lower) }

    key = keys[i]
    keys.swap(i, lower)
    lower += Int(key < median)
  }

  lower
}
