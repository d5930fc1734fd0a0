// Why no machine runs two jobs at once: a slice is only cut from its machine's one free stretch,
// which then no longer has that time.

part of timeline

// Whether the slices are clear of each other, and of the free stretches, on each machine.
spec fn are_clear(slices: [Slice], stretches: [Stretch], grid: Grid) -> Bool {
  opaque
  (every j in 0..slices.size {
    every i in 0..j {
      if slices[i].machine == slices[j].machine { are_apart(slices[i], slices[j], grid) }
    }
  })
    and every slice in slices {
      every stretch in stretches {
        if stretch.machine == slice.machine {
          stays_out(slice, stretch.start.at(grid), stretch.end.at(grid), grid)
        }
      }
    }
}

spec fn Scene.has_clear(self, slices: [Slice], stretches: [Stretch]) -> Bool {
  are_clear(slices, @around(stretches), @grid)
}

proof fn idle_is_clear(slices: [Slice], extra: [Stretch], stretches: [Stretch], grid: Grid) {
  require are_clear(slices, stretches, grid)
  claim if extra.size == 1 and extra[0].machine is none {
    are_clear(slices, extra + stretches, grid)
  }
}

// The stretch at `at` is split into the time that's lent and the time that's left.
proof fn clear_after_lending(
  slices: [Slice],
  all: [Stretch],
  at: Int,
  lent: [Slice],
  left: Stretch,
  grid: Grid,
) {
  require are_clear(slices, all, grid), are_in_order(all), 0 <= at < all.size, lent.size <= 1

  (from, to) = (all[at].start.at(grid), all[at].end.at(grid))

  require left.machine == all[at].machine, from <= left.start.at(grid), left.end.at(grid) <= to
  require every slice in lent {
    all[at].machine == slice.machine
      and from <= slice.start.at(grid)
      and slice.end.at(grid) <= to
      and stays_out(slice, left.start.at(grid), left.end.at(grid), grid)
  }

  claim are_clear(slices + lent, all.with_item_at(at, left), grid)
}

proof fn clear_after_whole(
  scene: Scene,
  job: Size,
  slices: [Slice],
  stretches: [Stretch],
  at: Int,
) {
  require scene.is_sound(), scene.has_free(stretches), scene.has_clear(slices, stretches)
  require 0 <= at < stretches.size

  stretch = stretches[at]
  lent = stretch.lent(job, stretch.start, stretch.end)
  claim scene.has_clear(slices + lent, stretches.without(at))
}

proof fn clear_after_switch(
  scene: Scene,
  job: Size,
  slices: [Slice],
  slower: [Stretch],
  faster: [Stretch],
  switch: Fraction,
) {
  require not slower.is_empty(), not faster.is_empty()
  require scene.has_free(slower + faster), scene.has_clear(slices, slower + faster)

  (early, late, grid) = (faster[0], slower[slower.size - 1], scene.grid)

  require scene.can_lend(early, early.start, switch), scene.can_lend(late, switch, late.end)

  (first, second) = (early.lent(job, early.start, switch), late.lent(job, switch, late.end))
  claim scene.has_clear(slices + first + second, after_switch(slower, faster, switch))

  (new_late, new_early) = (Stretch { ..late, end: switch }, Stretch { ..early, start: switch })
  (all, at) = (scene.around(slower + faster), scene.below.size + slower.size)
  halfway = all.with_item_at(at, new_early)
  clear_after_lending(slices, all, at, first, new_early, grid)
  clear_after_lending(slices + first, halfway, at - 1, second, new_late, grid)
}

proof fn all_are_clear(
  scene: Scene,
  sizes: [Int],
  speeds: [Int],
  stretches: [Stretch],
  unsorted: [Slice],
  slices: [Slice],
) {
  (finish, grid) = (scene.finish, scene.grid)

  require are_clear(unsorted, stretches, grid), is_permutation(slices, unsorted)
  require scene.coarse.refined(scene.dues.size) == grid, finish.is_on(scene.coarse)
  require timetable.all_get_work_done(sizes, speeds, slices)
  require every slice in slices { is_in_time(slice, finish, grid) }

  claim timetable.no_machine_runs_two_at_once(slices)
  claim every slice in slices {
    timetable.is_in_bounds(slice, sizes.size, speeds.size, finish)
      and (slice.end == finish or not finish.is_at_most(slice.end))
  }

  permutation_all_pairs(slices, unsorted, (a, b) => a.machine != b.machine or are_apart(a, b, grid))
  prove every j in 0..slices.size {
    every i in 0..j {
      if slices[i].machine == slices[j].machine { timetable.are_apart(slices[i], slices[j]) }
    }
  } by {
    apart_on_grid(slices[i], slices[j], finish, grid)
  }

  prove every slice in slices {
    timetable.is_in_bounds(slice, sizes.size, speeds.size, finish)
      and (slice.end == finish or not finish.is_at_most(slice.end))
  } by {
    fraction.order_on_grid(slice.end, slice.start, grid)
  }
}
