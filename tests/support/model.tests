// A slow model of the package, straight from the rules' words. It calls none of the package's code
// but Fraction's, so that one slip can't change both.

import big { Integer }
import jobslice { Bottleneck, BusyPeriod, Fraction, Slice }
import ./shorthand { is_before, times }

pub data Case {
  sizes: List<Int>,
  speeds: List<Int>,
  arrivals: List<Fraction>,
  busy: List<BusyPeriod> = [],
}

pub fn Case.all_ready(sizes: [Int], speeds: [Int]) -> Case {
  Case { sizes, speeds, arrivals: sizes.map(_ => Fraction(0)) }
}

// Keeps picking the first of the largest amounts that are left, until only zeros remain.
pub fn largest_first(amounts: [Int]) -> List<Size> {
  var left = copy amounts, order = List<Size>()
  while left.max() is some(most) and most > 0 {
    index = left.find(most) else panic("the largest amount is in the list")
    order.push(index)
    left[index] = 0
  }

  order
}

// Returns 0, and each moment at which a job arrives or a period starts or ends, once and in order.
pub fn Case.moments(self) -> List<Fraction> {
  var moments = times([0]) + @arrivals + @busy.map(it => it.start) + @busy.map(it => it.end)
  moments.sort_with(is_before)
  moments.dedup()
  moments
}

// The speeds of the working machines that are free at this time, fastest first.
pub fn Case.free_speeds(self, time: Fraction) -> List<Int> {
  var speeds = copy @speeds
  for it in @busy {
    if not is_before(time, it.start) and is_before(time, it.end) { speeds[it.machine] = 0 }
  }

  speeds.filter(speed => speed > 0).sorted().reversed()
}

// Whether the slice's job has arrived, and its machine is free all through it.
pub fn Case.allows(self, slice: Slice) -> Bool {
  not is_before(slice.start, @arrivals[slice.job])
    and not @busy.any(
      it => it.machine == slice.machine
        and is_before(it.start, it.end)
        and is_before(it.start, slice.end)
        and is_before(slice.start, it.end)
    )
}

// Puts the largest job on the fastest machine from its arrival, and so on. Returns the slices in
// order of job, or none if the machines run out or a job would end after `finish`.
pub fn Case.own_slices(self, finish: Fraction) -> List<Slice>? {
  machines = largest_first(@speeds)
  var slices = List<Slice>()
  for rank, job in largest_first(@sizes) {
    machine = try machines.get(rank)
    end = @arrivals[job].add(Fraction(@sizes[job]).div_int(@speeds[machine]))
    if is_before(finish, end) { return none }
    slices.push(Slice { job, machine, start: @arrivals[job], end })
  }

  slices.sorted_by(slice => slice.job)
}

// Gives each job, as it arrives, the fastest machine on which it overlaps nothing until it's done.
// Returns the slices in order of job, or none if a job gets no machine.
pub fn Case.whole_runs(self) -> List<Slice>? {
  var jobs = largest_first(@sizes), given = List<Slice>()
  jobs.sort_with((a, b) => is_before(@arrivals[a], @arrivals[b]))
  for job in jobs {
    start = @arrivals[job]
    runs = largest_first(@speeds).map(machine => {
      Slice { job, machine, start, end: start.add(Fraction(@sizes[job], @speeds[machine])) }
    })

    free = runs.filter(run => @allows(run) and not given.any(other => clash(run, other)))
    given.push(try free.first())
  }

  given.sorted_by(slice => slice.job)
}

fn clash(a: Slice, b: Slice) -> Bool {
  a.machine == b.machine and is_before(a.start, b.end) and is_before(b.start, a.end)
}

// The first moment when the group's machines could have done its total size.
pub fn Case.time_of(self, group: [Size]) -> Fraction {
  var left = Fraction(0)
  for job in group { left = left.add(Fraction(@sizes[job])) }

  moments = @moments()
  for at, now in moments {
    arrived = group.count(job => not is_before(now, @arrivals[job]))
    var rate = Integer.from_int(0)
    for speed in @free_speeds(now).first_items(arrived) { rate = rate.add_int(speed) }
    if rate.is_zero() { continue }

    done = now.add(Fraction.of(left.numerator, left.denominator.mul(rate)))
    next = moments.get(at + 1) else return done
    if not is_before(next, done) { return done }
    length = next.sub(now)
    left = left.sub(Fraction.of(length.numerator.mul(rate), length.denominator))
  }

  panic("every machine is free in the end")
}

// Tries every group. Returns the bottleneck's jobs, largest first, and their time.
pub fn Case.slowest(self) -> (List<Size>, Fraction) {
  jobs = largest_first(@sizes)
  var slowest = List<Size>(), longest = Fraction(0)
  for set in 1..(1 << jobs.size) {
    var group = List<Size>()
    for at, job in jobs {
      if (set >> at) & 1 == 1 { group.push(job) }
    }

    time = @time_of(group)
    if is_before(longest, time) or (time == longest and @tie_key(group) < @tie_key(slowest)) {
      (slowest, longest) = (group, time)
    }
  }

  (slowest, longest)
}

fn Case.tie_key(self, group: [Size]) -> (Int, Int, Int) {
  (group.size, -@sizes[group[0]], group[0])
}

// Times the largest job, the two largest, and so on, and takes the first group that's slowest.
pub fn ready_bottleneck(sizes: [Int], speeds: [Int]) -> (Bottleneck, Fraction) {
  (jobs, machines) = (largest_first(sizes), largest_first(speeds))
  var slowest = Bottleneck { jobs: [], machines: [] }, longest = Fraction(0)
  for count in 1..=jobs.size {
    group = Bottleneck { jobs: jobs[..count], machines: machines.first_items(count) }
    time = Fraction.of(total(sizes, group.jobs), total(speeds, group.machines))
    if is_before(longest, time) { (slowest, longest) = (group, time) }
  }

  (slowest, longest)
}

fn total(amounts: [Int], indexes: [Size]) -> Integer {
  var sum = Integer.from_int(0)
  for index in indexes { sum = sum.add_int(amounts[index]) }

  sum
}
