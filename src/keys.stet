// Sorts long lists of numbers in place, on several cores.
import parallel
import sorted/numbers

const fewest_to_split = 16_384
const most_parts = 8

pub fn sort(edit keys: [u64]) { sort_in_parts(edit keys, most_parts, fewest_to_split) }

fn sort_in_parts(edit keys: [u64], parts: Int, fewest: Int) {
  if parts == 1 or keys.size < fewest { return numbers.sort_u64s(edit keys) }

  keys.edit_split(split_near_median(edit keys), (edit lower, edit upper) => {
    _ = parallel.both_complete(
      () => sort_in_parts(edit lower, parts / 2, fewest),
      () => sort_in_parts(edit upper, parts / 2, fewest),
    )
  })
}

// Moves about half of the keys to the front, all less than the rest, and returns how many.
fn split_near_median(edit keys: [u64]) -> Size {
  var sample = List.filled_by(255, i => keys[i * keys.size / 255])
  numbers.sort_u64s(edit sample)
  median = sample[sample.size / 2]

  // Swapping every key, whichever side it's on, needs no branch.
  var lower = 0
  for i in 0..keys.size {
    key = keys[i]
    keys.swap(i, lower)
    lower += Int(key < median)
  }

  lower
}
