// Inputs for tests that try many.

import jobslice { Fraction }
import random
import ./model { Case }
import ./shorthand { period }

// Every list of `count` numbers from 0 to `most`.
pub fn all_lists(count: Int, most: Int) -> List<List<Int>> {
  base = most + 1
  List.filled_by(base.pow(count), code => List.filled_by(count, i => code / base.pow(i) % base))
}

// Every list of up to `count` numbers from 1 to `most` that never rises, apart from the empty one.
pub fn descending_lists(count: Int, most: Int) -> List<List<Int>> {
  var lists = List.filled_by(most, i => List.filled(1, i + 1)), at = 0
  while at < lists.size and lists[at].size < count {
    for next in 1..=lists[at][lists[at].size - 1] { lists.push(lists[at] + [next]) }
    at += 1
  }

  lists
}

// Small numbers give the most ties, and the most periods that touch or are empty.
pub fn random_case(edit rng: random.Rng, most_jobs: Int, most_machines: Int) -> Case {
  scales = [2, 3, 6, 40]
  (size, speed, time) = (scales[rng.below(4)], scales[rng.below(4)], scales[rng.below(4)])
  parts = [1, 1, 2, 7][rng.below(4)]
  sizes = List.filled_by(1 + rng.below(most_jobs), _ => rng.below(size + 1))
  var speeds = List.filled_by(rng.below(most_machines), _ => rng.below(speed))
  speeds.push(1 + rng.below(speed - 1))
  rng.shuffle(edit speeds)
  arrivals = sizes.map(_ => Fraction(rng.below(time), 1 + rng.below(parts)))
  busy = List.filled_by(rng.below(2 * most_machines), _ => {
    start = rng.below(time * parts)
    period(Size(rng.below(speeds.size)), start, start + rng.below(time * parts), parts)
  })

  Case { sizes, speeds, arrivals, busy }
}
