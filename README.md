# jobslice
A Stet package that shares interruptible jobs among machines of different speeds, so that they all
finish at the earliest possible time. It returns a timetable whose times are exact fractions. Jobs
may arrive late, and machines may be booked: see
[Arrivals and busy machines](#arrivals-and-busy-machines). With a machine free for every job,
there's often nothing to swap: see [When there are no swaps](#when-there-are-no-swaps).

Add it to your project with `stet add PATH_TO_THIS_FOLDER local/jobslice`, and then:

```stet
import local/jobslice

fn main() {
  // Two jobs of size 5, on machines that do 2 and 1 units an hour.
  plan = jobslice.schedule([5, 5], [2, 1])
  Console.print("done at {plan.finish}, with {plan.interruptions} interruptions")
  for slice in plan.slices {
    Console.print("job {slice.job} on machine {slice.machine}: {slice.start} to {slice.end}")
  }
}
```

    done at 10/3, with 2 interruptions
    job 0 on machine 0: 0 to 5/3
    job 1 on machine 1: 0 to 5/3
    job 1 on machine 0: 5/3 to 10/3
    job 0 on machine 1: 5/3 to 10/3

demo/main.stet charges five batteries on three unequal chargers. Build it with
`stet build demo/main.stet -o tmp/demo`, and run `tmp/demo`. Its output begins:

    All charged after 25/6 h, with 2 interruptions.
    It can't be sooner: Ebike and Mower need all that time on fast and medium.

    fast   EEEEEEEEEEEEEEEEEEEEEEEEEEEEEEEEEEEEEEEMMMMMMMMMMMMMMMMMM
    medium MMMMMMMMMMMMMMMMMMMMMMMMMMMMMMMMMMMMMMMEEEEEEEEEEEEEEEEEE
    slow   SSSSSSSSSSSSSSSSSSSSSSSSSDDDDDDDDDDDDDDTTTTTTT...........

## Calls
`schedule(sizes, speeds)` takes two lists of Ints in any order, and names jobs and machines by their
indexes in those lists. It returns a `Schedule`:

| Field | What it is |
|-|-|
| `finish` | When the last slice ends. The timetable starts at 0. |
| `slices` | Each has a `job`, a `machine`, a `start` and an `end`. They're in order of start, and then of machine. |
| `interruptions` | How many times a job is stopped before it's done, to wait or to move. |
| `bottleneck` | The largest `jobs`, which determine the finish, and the fastest `machines`, which they keep busy until then. The finish is their total size over their total speed. |

`earliest_finish(sizes, speeds)` returns just the finish, and is quicker.

Both fail with a `Problem`: `:negative_size(job)`, `:negative_speed(machine)`, or
`:no_working_machine` if there's work and no speed is above 0. A size or a speed may be 0, and then
gets no slices. If yours aren't whole numbers, multiply them all by one factor, which changes no time.

A `Fraction` prints as `10/3`, and `==` compares values. It has a `numerator` and a `denominator`,
which are `big.Integer`s in lowest terms, and `compare`, `sign`, `add`, `sub`, `mul_int`, `div_int`
and `to_float`. Make one with `jobslice.Fraction(10, 3)`. A denominator or a divisor has to be above 0.

A program that says `must not panic` can't call `schedule`, which keeps guards such as the check on
reductions that's described below. One that says `must only panic explicitly` can.

Nothing overflows, whatever the Ints. The time grows as n log n: a million jobs on a thousand
machines take about 5 seconds. The method is Gonzalez and Sahni's, which on equal machines is
McNaughton's wrap-around rule. src/timeline.stet explains it.

## Arrivals and busy machines
`schedule_around(sizes, speeds, arrivals, busy)` also takes a time for each job, from which it can
run, and a list of the periods in which a machine can't work.

```stet
import local/jobslice { BusyPeriod, Fraction }

fn main() {
  // Three batteries come back at 0, 1/2 and 2. The fast charger is booked from 1 to 3.
  arrivals = [Fraction(0), Fraction(1, 2), Fraction(2)]
  busy = [BusyPeriod { machine: 0, start: Fraction(1), end: Fraction(3) }]
  plan = jobslice.schedule_around([10, 1, 1], [3, 1], arrivals, busy)
  Console.print("done at {plan.finish}, because of jobs {plan.bottleneck.jobs}")
  for slice in plan.slices {
    Console.print("job {slice.job} on machine {slice.machine}: {slice.start} to {slice.end}")
  }
}
```

    done at 14/3, because of jobs [0]
    job 0 on machine 0: 0 to 1
    job 1 on machine 1: 1/2 to 1
    job 0 on machine 1: 1 to 3
    job 0 on machine 0: 3 to 14/3
    job 2 on machine 1: 3 to 4
    job 1 on machine 1: 4 to 9/2

Job 0 gets 3 done before the booking, 2 on the slow charger during it, and its last 5 by 14/3. So it
can't be sooner, and the other two fit in on the slow charger. demo/around.stet goes on to give
those slices as busy periods, and so fits in one more battery without changing the plan. Before
you do that for job after job, see [Adding jobs one call at a time](#adding-jobs-one-call-at-a-time).

The answer is a `Schedule` as above, and `finish` is still measured from 0. If every arrival is 0 and
`busy` is empty, it's exactly what `schedule` returns. Otherwise:
- Periods may come in any order, and may overlap, touch or be empty. A machine can work up to a
  period's start, and again from its end. A job of size 0 never delays the finish.
- While a job that has arrived is unfinished and a working machine is free, some job is running.
- A job may use any working machine, and may return to one. An unbroken run is a single slice.
- There are at most 2m(c + 1) interruptions, where m machines work, and c is the number of different
  moments, after 0 and before the finish, at which a job arrives or a period starts or ends.
- The bottleneck need not be the largest jobs. Give a group the fastest free machines at each moment,
  one for each of its jobs that has arrived. Its time is the first moment when they could have done
  its total size. The bottleneck is a group whose time is the finish: the one with the fewest jobs,
  then the largest job, then the lower index of that job. Its `machines` are those that it runs on.

`earliest_finish_around` takes the same arguments and returns just the finish, and is quicker.

Both fail with a `Problem` as above, or else with a `TimeProblem`, in this order:
1. `:negative_arrival(job)`
2. `:period_starts_before_0(period)` or `:period_ends_before_start(period)`, by its index in `busy`
3. `:wrong_arrival_count`, unless there's exactly one arrival for each job
4. `:period_of_unknown_machine(period)`

Time and memory grow as the number of machines times the number of jobs and periods. Two thousand
jobs on 20 machines with 200 periods take about 0.1 seconds. Exact times get long if the periods have
hundreds of unrelated denominators: then it's up to about 3 seconds if those have 6 digits, and 20
if they have 19. src/slowest.stet, src/draft.stet and src/gaps.stet explain the method.

If the arrivals and periods are whole numbers, the length of a time is limited by the speeds alone,
however long the stream of jobs is. On up to four machines with speeds up to a million, no
denominator has more than 100 digits, and it's rare to see 30. Ten thousand jobs on two machines with
5,000 periods take about 0.1 seconds.

### Adding jobs one call at a time
**This gets slower and slower** if each job is planned around all the slices so far, even with whole
numbers. Times are exact, so each call's fractions build on the last one's, and there are ever more
periods. On speeds 22, 11, 7, where job i has size 1 + (7919i² mod 800) and arrives at 10i:

| Jobs | Time for all the calls | Digits in the last finish's denominator |
|-|-|-|
| 250 | 0.7 seconds | 185 |
| 500 | 6 seconds | 371 |
| 1,000 | over 40 seconds | 753 |

For more than a few hundred jobs, do one of these instead:
- **Plan them in one call,** with their arrivals. Those thousand jobs take 0.01 seconds, and finish
  sooner too. If you can't know them all in advance, use large batches: ten calls of a hundred take
  0.03 seconds in all.
- **Round the periods outward,** if you have to add jobs singly. When you turn a slice into a busy
  period, round its start down and its end up, say to thousandths. The thousand calls then take 1.5
  seconds, or 0.2 if you also leave out the periods that have ended by the new job's arrival. The
  machines lose the time that's rounded off, which here delays the last finish from 10,826.95 to
  10,827.17.

## When there are no swaps
Two timetables without swaps are tried, in this order. Neither is used if it would delay the finish.

### Each job has a machine of its own
With at least as many working machines as jobs, `schedule` and `schedule_around` try giving each job
a machine of its own. The largest job gets the fastest machine, the next largest the next fastest,
and so on. Of equal jobs or equal machines, the lower index comes first. Jobs of size 0 and machines
of speed 0 don't count, and spare machines stay unused. Each job runs in one slice from its arrival,
or from 0, so there are no interruptions.

You get that timetable unless one of its slices would:
- **Overlap a busy period of its machine.** Touching one is fine, and so is crossing an empty one.
- **End after the earliest possible finish.** The finish is never delayed to save a swap.

Then no job is given its own machine. So with enough machines, and no busy period in the way, you can
expect no swaps when:
- **The machines are equally fast,** whatever the sizes and arrivals.
- **Everything is ready at 0, and no job would take longer on its machine than the largest does.**
- **With arrivals, the job that would end last is on a machine of the top speed.**

| Sizes | Speeds | Arrivals | Ends on own machines | Earliest finish | You get |
|-|-|-|-|-|-|
| 3, 2, 2 | 1, 1, 1 | | 3, 2, 2 | 3 | Own machines. |
| 20, 100, 20 | 3, 3, 10 | | 20/3, 10, 20/3 | 10 | Own machines. |
| 5, 5 | 2, 1 | | 5/2, 5 | 10/3 | The jobs swap halfway. |
| 10, 2 | 2, 1 | 0, 9 | 5, 11 | 10 | Both run whole on the fast machine. |

### Each job runs whole from its arrival
Otherwise `schedule_around` lets a machine take one job after another, which suits a steady stream:
1. The jobs choose in order of arrival. Of those that arrive together, the larger comes first, and
   then the lower index.
2. Each gets the fastest machine on which it can run from its arrival until it's done, overlapping
   neither a busy period nor a slice that's already given. Of equal machines, the lower index comes
   first.

Touching isn't overlapping, and an empty period overlaps nothing. Jobs of size 0 and machines of
speed 0 don't count.

If every job gets a machine, and all end by the earliest possible finish, that's the timetable. No
job waits, and there are no interruptions. Otherwise no job is placed this way, and no other
assignment is looked for. They're all shared out as usual, so they may swap, or wait while a machine
is free.

| Sizes | Speeds | Arrivals | You get |
|-|-|-|-|
| 2,000 of 20 | 20 of 1 | 0, 1, 2 and so on | Job i runs on machine i mod 20, from i to i + 20. |
| 10, 10, 10, 10, 1 | 1, 1, 1, 1 | 0, 0, 0, 0, 100 | Four run side by side, and the last on machine 0. |
| 1, 1, 1, 1 | 1, 1 | 0, 0, 0, 9 | Shared out, since the third job finds no machine. |
| 2, 5, 5 | 2, 1 | 0, 2, 2 | Shared out, since that ends at 16/3 and not at 7. |

## What's proved and tested
### With everything ready at 0
**Proved,** of `schedule`, for any sizes and speeds:
- No job runs on two machines at once, and no machine runs two jobs at once.
- Each job's slices deliver exactly its size. No slice is empty, is for a job of size 0 or is on a
  machine of speed 0, and no job has two slices on one machine.
- With fewer jobs than machines, only as many of the fastest machines are used as there are jobs.
- No slice starts before 0, and the last ends exactly at `finish`. No timetable for these jobs and
  machines ends sooner, at whatever fractional times it slices them.
- The bottleneck has the largest jobs, and as many of the fastest machines or else all that work.
  They're listed largest and fastest first, and equal ones by index. No other such group takes
  longer, and no smaller one takes as long. `finish` is exactly its total size over its total speed.
- `interruptions` counts every slice of a job after its first. On m machines that work, it's at most
  2(m - 1), or m - 1 if they're equal. It isn't always the fewest possible.
- `earliest_finish` gives the same finish.

And of both `schedule` and `earliest_finish`:
- A call fails exactly when a number is negative, or there's work and no working machine. It reports
  the first negative size, or else the first negative speed, or else the lack of a machine.
- Every other call ends with an answer, and doesn't panic, apart from what's listed in
  [Where the proofs stop](#where-the-proofs-stop).

**Only tested,** on every case of up to 5 jobs of sizes 1 to 5 and 4 machines of speeds 1 to 4, on
smaller ones in every order and with zeros, and on generated ones:
- The slices are in order of start, and then of machine.
- The bottleneck's jobs run on the very machines that it names, which run nothing else.

The claims are in jobslice.stet, and their terms are defined in src/timetable.stet and
src/bottleneck.stet. To follow the proof of the slicing, start at src/proofs/steps.stet.
After changing a proof, run slow/importer.sh, which checks that it still passes in a user's project.

### With arrivals and busy machines
The search for the finish and the slicing aren't proved, so their answers are checked as they run.

**Checked on every call** of `schedule_around`. It's proved never to return an answer that breaks one
of these rules, and would panic instead:
- No job runs before it arrives, and no machine runs a job during one of its busy periods.
- No job runs on two machines at once, no machine runs two jobs at once, and each job gets exactly
  its size. No slice is empty, is for a job of size 0 or is on a machine of speed 0.
- The last slice ends exactly at `finish`, which is the time of the bottleneck's jobs. Those have
  sizes above 0, and are listed largest first, and equal ones by index.
- No timetable that respects the arrivals and busy periods ends sooner.

**Proved,** of every call that ends without a panic:
- `interruptions` counts every slice of a job after its first.
- If every arrival is 0 and `busy` is empty, the answer is `schedule`'s.
- Whenever `schedule_around` returns a timetable, `earliest_finish_around` gives the same finish.
- Both calls refuse just the problems that are listed above, and report the first in that order.

**Only tested,** against a plain model that tries every group, on small cases and generated ones:
- Every call that isn't refused ends, and doesn't panic.
- The jobs can really be done by the time that `earliest_finish_around` gives. It makes no timetable,
  so it checks only that none could end sooner.
- Some job runs whenever one could, an unbroken run is a single slice, and the slices are in order.
- The interruptions are within their limit.
- The times in a stream of whole-number jobs stay short.
- Which group is the bottleneck if several tie, and its list of machines.

The terms of these claims are defined in src/availability.stet, src/group_time.stet and
src/calendar.stet.

### Machines of their own
**Proved,** of every answer that `schedule` or `schedule_around` returns:
- Jobs get machines of their own whenever there are enough, and no slice would overlap a busy period
  or end after the earliest finish.
- The largest job then has the fastest machine, and so on. Each job has a single slice, from its
  arrival. No other job runs on its machine, and there are no interruptions.

Of `schedule`, it's also proved that own machines end by the earliest finish exactly when no job
would take longer than the largest, and that enough equal machines never have an interruption.

**Only tested,** with arrivals or busy periods: own machines end by the earliest finish if all the
machines are equally fast, or if the job that ends last is on a machine of the top speed.

The terms of these claims are defined in src/own_machines.stet.

### Running whole from arrivals
**Proved,** of every answer that `schedule_around` returns: whenever that rule works and jobs don't
get machines of their own, each job has one slice, from its arrival, on the machine that the rule
gives it. There are no interruptions. The proof relies on the jobs and periods being sorted by time,
which is checked on every call that tries the rule.

**Only tested,** on worked cases: if the rule doesn't work, it places no job.

The terms of this claim are defined in src/whole_runs.stet.

### Fractions
**Proved:** `add`, `sub`, `mul_int`, `div_int`, `compare` and `sign` are exact.

**Only tested:** `to_float`, and that fractions are in lowest terms, so that `==` compares values.

### Where the proofs stop
These apply to every call:
- The proofs rely on the claims of Stet's own libraries, some of which are assumed and not proved.
  They suppose that there's enough memory, and enough stack to multiply and divide very long numbers.
- Finding the factor that reduces a fraction isn't proved. Each reduction is checked as it runs, and
  panics if it isn't exact, so a wrong factor couldn't make a time wrong.
- A denominator or a divisor that you give is checked too, and panics unless it's above 0.
- The running time, and the text of a `Fraction` or a problem, are only tested.
