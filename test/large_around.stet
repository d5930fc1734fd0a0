// Schedules large inputs with arrivals and busy periods in a built program. It checks each
// timetable, its gaps and its interruptions, and that each run ends in reasonable time.

import jobslice { BusyPeriod, Fraction, Schedule, Slice }
import random
import /src/timetable
import /tests/support/pairs

// Whether nothing runs at some time when a job is waiting. The last machine is never busy here.
fn has_gap(slices: [Slice], arrivals: [Fraction]) -> Bool {
  var running_since = Fraction(0), running_until = Fraction(0)
  for slice in slices {
    if slice.start.compare(running_until) > 0 { running_since = slice.start }
    if arrivals[slice.job].compare(running_since) < 0 { return true }
    if slice.end.compare(running_until) > 0 { running_until = slice.end }
  }

  false
}

fn run(
  name: Str,
  sizes: [Int],
  speeds: [Int],
  arrivals: [Fraction],
  busy: [BusyPeriod],
  limit: Duration = 20s,
) -> Schedule {
  started = Clock.monotonic()
  plan = jobslice.schedule_around(sizes, speeds, arrivals, busy)
  elapsed = Clock.monotonic() - started
  Console.print("{name}: {plan.interruptions} interruptions, in {elapsed}")
  if not timetable.check(sizes, speeds, plan.slices, plan.finish) {
    panic("the timetable breaks a rule")
  }

  if has_gap(plan.slices, arrivals) { panic("a job waits while nothing runs") }
  changes = Set.of(
    (arrivals + busy.flat_map(period => [period.start, period.end]))
      .filter(time => time.sign() > 0 and time.compare(plan.finish) < 0)
      .map(time => "{time}")
  )

  if plan.interruptions > 2 * speeds.size * (changes.size + 1) { panic("too many interruptions") }
  if elapsed > limit { panic("this took far longer than it should") }
  plan
}

// Returns a time from `whole` up to the next whole number, with a denominator up to `most_parts`.
fn just_after(whole: Int, most_parts: Int, edit rng: random.Rng) -> Fraction {
  parts = 1 + rng.below(most_parts)
  Fraction(whole * parts + rng.below(parts), parts)
}

fn bookings(count: Int, until: Int, most_parts: Int, edit rng: random.Rng) -> List<BusyPeriod> {
  List.filled_by(count, _ => {
    start = rng.below(until)
    BusyPeriod {
      machine: Size(rng.below(19)),
      start: just_after(start, most_parts, edit rng),
      end: just_after(start + 1 + rng.below(400), most_parts, edit rng),
    }
  })
}

// Ten thousand jobs arrive in pairs on two nearly equal machines, and some tiny ones much later.
fn run_pairs(size: Int, late_count: Size, finish: Fraction) {
  (sizes, speeds, arrivals, busy) = pairs.stream(5000, size, late_count)
  plan = run("pairs of size {size}", sizes, speeds, arrivals, busy, limit: 1s)
  is_right = plan.finish == finish
    and plan.bottleneck.jobs == List.filled_by(late_count, at => Size(10_000 + at))
    and plan.bottleneck.machines == List.filled_by(late_count, at => Size(at))
  if not is_right { panic("the late jobs should determine the finish") }
  for time in plan.slices.flat_map(slice => [slice.start, slice.end]) {
    if "{time.denominator}".size > 100 { panic("the times get ever longer") }
  }
}

fn main() {
  var rng = random.new(1)
  speeds = List.filled_by(20, _ => 1 + rng.below(1000))

  // Unrelated denominators make the times thousands of bits long.
  for most_parts in [1, 60, 100_000] {
    arrivals = List.filled_by(2000, job => just_after(10 * job, most_parts, edit rng))
    busy = bookings(200, 20_000, most_parts, edit rng)

    // A job arrives every 10 units of time, so these are a light, a full and a double load.
    for most_size in [1, 20, 40].map(load => load * speeds.sum()) {
      sizes = List.filled_by(2000, _ => 1 + rng.below(most_size))
      name = "sizes to {most_size}, denominators to {most_parts}"
      _ = run(name, sizes, speeds, arrivals, busy)
    }
  }

  sizes = List.filled_by(20_000, _ => 1 + rng.below(10 * speeds.sum()))
  arrivals = List.filled_by(sizes.size, job => Fraction(10 * job))
  first = run("many jobs", sizes, speeds, arrivals, bookings(2000, 200_000, 1, edit rng))
  taken = first.slices.first_items(20_000)
    .filter(slice => slice.machine < 19)
    .map(slice => BusyPeriod { machine: slice.machine, start: slice.start, end: slice.end })

  _ = run("around an earlier plan", sizes[..2000], speeds, arrivals[..2000], taken)

  // Each machine but the last is booked until the first job arrives.
  overnight = List.filled_by(999, machine => {
    BusyPeriod { machine: Size(machine), start: Fraction(0), end: arrivals[1] }
  })

  equal = List.filled(1000, 7)
  quiet = run("a machine for each job", sizes[..1000], equal, arrivals[1..1001], overnight)
  if quiet.interruptions > 0 { panic("a job is swapped for nothing") }

  run_pairs(30_000_000, 1, Fraction(1_000_000_000_001, 1_000_000))
  run_pairs(30_001_000, 2, Fraction(1_999_999_000_002, 1_999_999))

  (steady, twenty) = (List.filled(100_000, 20), List.filled(20, 1))
  each_unit = List.filled_by(steady.size, job => Fraction(job))
  whole = run("a free machine for each job", steady, twenty, each_unit, [])
  if whole.interruptions > 0 { panic("a job is swapped for nothing") }

  // The attempt to run jobs whole only fails at the last, which finds every machine taken.
  _ = run("one job too many", steady[..10_001], twenty, each_unit[..10_000] + [Fraction(9999)], [])
}
