// A slow model of arrivals and busy periods, straight from the rules' words, and cases to try.

import big { Integer }
import jobslice { BusyPeriod, Fraction, Slice }
import random
import ./support/shorthand { is_before, period, times }

pub data Case {
  sizes: List<Int>,
  speeds: List<Int>,
  arrivals: List<Fraction>,
  busy: List<BusyPeriod> = [],
}

// Returns 0, and each moment at which a job arrives or a period starts or ends, once and in order.
pub fn Case.moments(self) -> List<Fraction> {
  var moments = times([0]) + @arrivals + @busy.map(it => it.start) + @busy.map(it => it.end)
  moments.sort_with(is_before)
  moments.dedup()
  moments
}

// The speeds of the working machines that are free at this time, fastest first.
pub fn Case.free_speeds(self, time: Fraction) -> List<Int> {
  var speeds = copy @speeds
  for it in @busy {
    if not is_before(time, it.start) and is_before(time, it.end) { speeds[it.machine] = 0 }
  }

  speeds.filter(speed => speed > 0).sorted().reversed()
}

// Whether the slice's job has arrived, and its machine is free all through it.
pub fn Case.allows(self, slice: Slice) -> Bool {
  not is_before(slice.start, @arrivals[slice.job])
    and not @busy.any(
      it => it.machine == slice.machine
        and is_before(it.start, it.end)
        and is_before(it.start, slice.end)
        and is_before(slice.start, it.end)
    )
}

// Gives each job, as it arrives, the fastest machine on which it overlaps nothing until it's done.
// Returns the slices in order of job, or none if a job gets no machine.
pub fn Case.whole_runs(self) -> List<Slice>? {
  var jobs = ranked(@sizes), given = List<Slice>()
  jobs.sort_with((a, b) => is_before(@arrivals[a], @arrivals[b]))
  for job in jobs {
    start = @arrivals[job]
    runs = ranked(@speeds).map(machine => {
      Slice { job, machine, start, end: start.add(Fraction(@sizes[job], @speeds[machine])) }
    })

    free = runs.filter(run => @allows(run) and not given.any(other => clash(run, other)))
    given.push(try free.first())
  }

  given.sorted_by(slice => slice.job)
}

fn clash(a: Slice, b: Slice) -> Bool {
  a.machine == b.machine and is_before(a.start, b.end) and is_before(b.start, a.end)
}

// The indexes of the amounts that are above 0, largest first, and equal ones by index.
fn ranked(amounts: [Int]) -> List<Size> {
  List
    .filled_by(amounts.size, at => Size(at))
    .filter(at => amounts[at] > 0)
    .sorted_by(at => (-amounts[at], at))
}

// The first moment when the group's machines could have done its total size.
pub fn Case.time_of(self, group: [Size]) -> Fraction {
  var left = Fraction(0)
  for job in group { left = left.add(Fraction(@sizes[job])) }

  moments = @moments()
  for at, now in moments {
    arrived = group.count(job => not is_before(now, @arrivals[job]))
    var rate = Integer.from_int(0)
    for speed in @free_speeds(now).first_items(arrived) { rate = rate.add_int(speed) }
    if rate.is_zero() { continue }

    done = now.add(Fraction.of(left.numerator, left.denominator.mul(rate)))
    next = moments.get(at + 1) else return done
    if not is_before(next, done) { return done }
    length = next.sub(now)
    left = left.sub(Fraction.of(length.numerator.mul(rate), length.denominator))
  }

  panic("every machine is free in the end")
}

// Tries every group. Returns the bottleneck's jobs, largest first, and their time.
pub fn Case.slowest(self) -> (List<Size>, Fraction) {
  jobs = ranked(@sizes)
  var slowest = List<Size>(), longest = Fraction(0)
  for set in 1..(1 << jobs.size) {
    var group = List<Size>()
    for at, job in jobs {
      if (set >> at) & 1 == 1 { group.push(job) }
    }

    time = @time_of(group)
    if is_before(longest, time) or (time == longest and @tie_key(group) < @tie_key(slowest)) {
      (slowest, longest) = (group, time)
    }
  }

  (slowest, longest)
}

fn Case.tie_key(self, group: [Size]) -> (Int, Int, Int) {
  (group.size, -@sizes[group[0]], group[0])
}

// Small numbers give the most ties, and the most periods that touch or are empty.
pub fn random_case(edit rng: random.Rng, most_jobs: Int, most_machines: Int) -> Case {
  scales = [2, 3, 6, 40]
  (size, speed, time) = (scales[rng.below(4)], scales[rng.below(4)], scales[rng.below(4)])
  parts = [1, 1, 2, 7][rng.below(4)]
  sizes = List.filled_by(1 + rng.below(most_jobs), _ => rng.below(size + 1))
  var speeds = List.filled_by(rng.below(most_machines), _ => rng.below(speed))
  speeds.push(1 + rng.below(speed - 1))
  rng.shuffle(edit speeds)
  arrivals = sizes.map(_ => Fraction(rng.below(time), 1 + rng.below(parts)))
  busy = List.filled_by(rng.below(2 * most_machines), _ => {
    start = rng.below(time * parts)
    period(Size(rng.below(speeds.size)), start, start + rng.below(time * parts), parts)
  })

  Case { sizes, speeds, arrivals, busy }
}
