// Lemmas that apply the lower bound to the group that's found.

part of bottleneck

proof fn time_is_lower_bound(group: Bottleneck, sizes: [Int], speeds: [Int], time: Fraction) {
  require is_leading_group(group, sizes, speeds), is_time_of(group, sizes, speeds, time)
  claim is_lower_bound(sizes, speeds, time)

  if not group.jobs.is_empty() {
    cutoff = if group.machines.size == group.jobs.size {
      slowest(speeds, group.machines)
    } else {
      0
    }

    prove every slices: List<Slice> {
      every finish: Fraction {
        if timetable.is_timetable(sizes, speeds, slices, finish) { time.is_at_most(finish) }
      }
    } by {
      lower_bound.no_timetable_is_faster(
        sizes, speeds, group.jobs, group.machines, cutoff, slices, finish,
      )
    }
  }
}

spec fn slowest(speeds: [Int], machines: [Size]) -> Int {
  require machines.size > 0, every machine in machines { machine < speeds.size }
  claim every machine in machines { speeds[machine] >= result }
  claim any machine in machines { speeds[machine] == result }

  speed = speeds[machines[machines.size - 1]]
  if machines.size == 1 {
    speed
  } else {
    min(speed, slowest(speeds, machines[..machines.size - 1]))
  }
}
