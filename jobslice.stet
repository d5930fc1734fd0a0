// Shares interruptible jobs among machines of different speeds, so that they all finish as early as
// they can.
//
// A machine of speed s does s units of a job's size in each unit of time. Jobs and machines are
// named by their indexes in the lists of sizes and speeds.

pub module

part src/refusals

import ./src/around
import ./src/availability
import ./src/bottleneck
import ./src/calendar
import ./src/fraction
import ./src/group_time
import ./src/own_machines
import ./src/runs
import ./src/slowest
import ./src/timeline
import ./src/timetable
import ./src/whole_runs

pub type Fraction = fraction.Fraction
pub type Slice = timetable.Slice
pub type Bottleneck = bottleneck.Bottleneck
pub type BusyPeriod = calendar.BusyPeriod

pub data Schedule {
  // When the last slice ends. The timetable starts at 0.
  finish: Fraction,
  // In order of their starts, and then of their machines.
  slices: List<Slice>,
  // How many times a job is stopped before it's done, to wait or to move to another machine.
  interruptions: Int,
  bottleneck: Bottleneck,
}

// What can be wrong with sizes and speeds. A job or a machine is named by its index.
pub type Problem = negative_size(Size) | negative_speed(Size) | no_working_machine

// What can be wrong with arrivals and busy periods. A period is named by its index in the caller's
// list. These aren't cases of Problem, since that would break a caller's `match` on one.
pub type TimeProblem =
  | negative_arrival(Size)
  | period_starts_before_0(Size)
  | period_ends_before_start(Size)
  | wrong_arrival_count
  | period_of_unknown_machine(Size)

// Returns a timetable that does all the jobs by the earliest possible time. A job of size 0 gets no
// slices, and nor does a machine of speed 0. If there are enough machines, each job gets its own,
// largest on fastest, unless that would delay the finish.
pub fn schedule(sizes: [Int], speeds: [Int]) -> Schedule fails Problem {
  // No job or machine is in two slices at once, and each job gets exactly its size.
  claim if succeeds {
    timetable.is_timetable(sizes, speeds, result.slices, result.finish)
  }

  claim if succeeds { timetable.ends_at(result.slices, result.finish) }
  claim if succeeds { timetable.all_get_work_done(sizes, speeds, result.slices) }
  claim if succeeds { timetable.no_job_returns(result.slices) }
  claim if succeeds {
    bottleneck.uses_only_the_fastest(sizes, speeds, result.slices)
  }

  claim if succeeds {
    result.interruptions == timetable.interruptions_in(result.slices, sizes.size)
  }

  claim if succeeds { result.interruptions <= timetable.most_interruptions(speeds) }

  // Jobs get machines of their own unless that would delay the finish, which it does just when one
  // would outlast the largest. So with enough equal machines, nothing is ever swapped.
  spec largest = bottleneck.ranked(sizes)
  spec fastest = bottleneck.ranked(speeds)
  claim if succeeds and own_machines.would_fit(sizes, speeds, largest, fastest, result.finish) {
    own_machines.are_own(result.slices, largest, fastest)
      and result.interruptions == 0
      and every slice in result.slices { slice.start.top() == 0 }
  }

  claim if succeeds {
    own_machines.would_fit(sizes, speeds, largest, fastest, result.finish)
      == own_machines.largest_takes_longest(sizes, speeds, largest, fastest)
  }

  claim if succeeds and timetable.have_one_speed(speeds) {
    result.interruptions == 0 or sizes.count(size => size > 0) > speeds.count(speed => speed > 0)
  }

  // No timetable ends sooner, and the bottleneck shows why.
  claim if succeeds { bottleneck.is_lower_bound(sizes, speeds, result.finish) }
  claim if succeeds { bottleneck.is_bottleneck(result.bottleneck, sizes, speeds) }
  claim if succeeds {
    bottleneck.is_time_of(result.bottleneck, sizes, speeds, result.finish)
  }

  claim if succeeds { result.finish == earliest_finish(sizes, speeds) }

  // Every call that isn't refused gets an answer. The exceptions are for the factor that reduces a
  // fraction, which is only checked, and for the recursion in big integers' arithmetic.
  claim fails == is_refused(sizes, speeds)
  claim if fails problem { is_first_problem(problem, sizes, speeds) }
  claim never panics except [fraction.exact_quotient, "deep recursion"]
  claim terminates

  if problem_with(sizes, speeds) is some(problem) { fail problem }
  jobs = bottleneck.ranked(sizes)
  machines = bottleneck.ranked(speeds)
  group = bottleneck.find(sizes, speeds, jobs, machines)
  finish = bottleneck.time_needed(group, sizes, speeds)
  proof own_machines.largest_decides(sizes, speeds, jobs, machines, group, finish)
  slices = if own_machines.assign(sizes, speeds, jobs, machines) is some(own) {
    proof own_machines.make_a_timetable(sizes, speeds, jobs, machines, own, finish)
    own
  } else {
    mixed = timeline.share_out(sizes, speeds, jobs, machines, finish)
    proof bottleneck.bound_is_reached(group, sizes, speeds, mixed, finish)
    mixed
  }

  prove bottleneck.are_the_largest(speeds, machines.first_items(jobs.size))

  // Each job that's ranked has one slice that isn't after an interruption.
  proof timetable.interruptions_by_counts(sizes, speeds, slices)
  Schedule { finish, interruptions: slices.size - jobs.size, slices, bottleneck: group }
}

// Returns the finish that `schedule` would, without the work of making a timetable.
pub fn earliest_finish(sizes: [Int], speeds: [Int]) -> Fraction fails Problem {
  // It's neither too late nor too early: no timetable ends sooner, and no group needs longer.
  claim if succeeds { bottleneck.is_lower_bound(sizes, speeds, result) }
  claim if succeeds { bottleneck.is_long_enough(sizes, speeds, result) }
  claim fails == is_refused(sizes, speeds)
  claim if fails problem { is_first_problem(problem, sizes, speeds) }
  claim never panics except [fraction.exact_quotient, "deep recursion"]
  claim terminates

  if problem_with(sizes, speeds) is some(problem) { fail problem }
  group = bottleneck.find(sizes, speeds, bottleneck.ranked(sizes), bottleneck.ranked(speeds))
  bottleneck.time_needed(group, sizes, speeds)
}

// Returns a timetable that does all the jobs by the earliest possible time, in which no job runs
// before its time in `arrivals`, and no machine runs one during its `busy` periods.
//
// It's the first of these that can end by then:
// 1. Each job runs from its arrival on a machine of its own, largest on fastest.
// 2. Each job runs from its arrival on the fastest machine that's free until it's done.
// 3. The jobs are shared out, and may swap or wait.
pub fn schedule_around(
  sizes: [Int],
  speeds: [Int],
  arrivals: [Fraction],
  busy: [BusyPeriod],
) -> Schedule fails Problem | TimeProblem {
  // These hold because the answer is checked before it's returned.
  claim if succeeds {
    timetable.is_timetable(sizes, speeds, result.slices, result.finish)
  }

  claim if succeeds { availability.no_job_runs_early(arrivals, result.slices) }
  claim if succeeds { availability.no_busy_machine_runs(busy, result.slices) }
  claim if succeeds { timetable.ends_at(result.slices, result.finish) }
  claim if succeeds { timetable.all_get_work_done(sizes, speeds, result.slices) }
  claim if succeeds {
    result.interruptions == timetable.interruptions_in(result.slices, sizes.size)
  }

  // The bottleneck's time is checked too, and no timetable ends before a time that passes.
  claim if succeeds { group_time.is_group(result.bottleneck.jobs, sizes) }
  claim if succeeds {
    group_time.is_time_of(result.bottleneck.jobs, sizes, speeds, arrivals, busy, result.finish)
  }

  claim if succeeds {
    group_time.is_lower_bound(sizes, speeds, arrivals, busy, result.finish)
  }

  // Jobs get machines of their own unless that would overlap a period or delay the finish.
  spec largest = bottleneck.ranked(sizes)
  spec fastest = bottleneck.ranked(speeds)
  claim if succeeds
      and own_machines.would_fit_around(
        sizes, speeds, largest, fastest, arrivals, busy, result.finish,
      ) {
    own_machines.are_own(result.slices, largest, fastest)
      and result.interruptions == 0
      and runs.start_on_arrival(arrivals, result.slices)
  }

  // Failing that, if each job can run whole on the fastest machine that's free for it, it does.
  claim every machine_of: List<Size> {
    choice = whole_runs.Choice { sizes, speeds, arrivals, busy, machine_of }
    if succeeds
        and choice.works(result.finish)
        and not own_machines.would_fit_around(
          sizes, speeds, largest, fastest, arrivals, busy, result.finish,
        ) {
      choice.is_followed_by(result.slices) and result.interruptions == 0
    }
  }

  claim if succeeds and busy.is_empty() and (every arrival in arrivals { arrival.top() == 0 }) {
    identical(result, schedule(sizes, speeds))
  }

  claim if succeeds {
    result.finish == earliest_finish_around(sizes, speeds, arrivals, busy)
  }

  claim fails == (is_refused(sizes, speeds) or not are_valid_times(sizes, speeds, arrivals, busy))
  claim if fails Problem(problem) { is_first_problem(problem, sizes, speeds) }
  claim if fails TimeProblem(problem) {
    not is_refused(sizes, speeds) and is_first_time_problem(problem, sizes, speeds, arrivals, busy)
  }

  if problem_with(sizes, speeds) is some(problem) { fail problem }
  if time_problem_with(sizes, speeds, arrivals, busy) is some(problem) { fail problem }
  if is_all_ready(arrivals, busy) {
    plan = schedule_all_ready(sizes, speeds, arrivals, busy)
    proof around.ready_plan_will_do(
      sizes, speeds, largest, fastest, arrivals, busy, plan.slices, plan.finish,
    )
    return plan
  }

  (jobs, machines) = (bottleneck.ranked(sizes), bottleneck.ranked(speeds))
  group = slowest.find(sizes, speeds, arrivals, busy)
  slices = around.make_slices(sizes, speeds, jobs, machines, arrivals, busy, group.time)
  if not around.check(sizes, speeds, arrivals, busy, slices, group.time) {
    panic("the timetable keeps the rules")
  }

  proof timetable.interruptions_by_counts(sizes, speeds, slices)
  used = around.machines_used_by(group.jobs, machines, slices)
  Schedule {
    finish: group.time,
    interruptions: slices.size - jobs.size,
    bottleneck: Bottleneck { jobs: group.jobs, machines: used },
    slices,
  }
}

// Returns the finish that `schedule_around` would, without the work of making a timetable.
pub fn earliest_finish_around(
  sizes: [Int],
  speeds: [Int],
  arrivals: [Fraction],
  busy: [BusyPeriod],
) -> Fraction fails Problem | TimeProblem {
  claim if succeeds {
    group_time.is_lower_bound(sizes, speeds, arrivals, busy, result)
  }

  claim fails == (is_refused(sizes, speeds) or not are_valid_times(sizes, speeds, arrivals, busy))
  claim if fails Problem(problem) { is_first_problem(problem, sizes, speeds) }
  claim if fails TimeProblem(problem) {
    not is_refused(sizes, speeds) and is_first_time_problem(problem, sizes, speeds, arrivals, busy)
  }

  if problem_with(sizes, speeds) is some(problem) { fail problem }
  if time_problem_with(sizes, speeds, arrivals, busy) is some(problem) { fail problem }
  if is_all_ready(arrivals, busy) { return earliest_finish(sizes, speeds) }
  slowest.find(sizes, speeds, arrivals, busy).time
}

fn is_all_ready(arrivals: [Fraction], busy: [BusyPeriod]) -> Bool {
  busy.is_empty() and arrivals.all(arrival => arrival.sign() == 0)
}

// Returns `schedule`'s answer. Its finish is proved to be a total size over a total speed, but
// `schedule_around` claims a group's time as group_time.stet defines it, span by span. No proof
// connects the two, so that claim rests on this check, as it does with late arrivals.
fn schedule_all_ready(
  sizes: [Int],
  speeds: [Int],
  arrivals: [Fraction],
  busy: [BusyPeriod],
) -> Schedule fails Problem {
  proved require busy.is_empty()

  plan = schedule(sizes, speeds)
  if not group_time.check(plan.bottleneck.jobs, sizes, speeds, arrivals, busy, plan.finish) {
    panic("a bottleneck that's ready at 0 has the same time by either rule")
  }

  plan
}
