# jobslice
This Stet package shares jobs among machines of different speeds, so that they all finish at the
earliest possible time. It's for work that can be stopped and moved, such as five batteries on three
unequal chargers. Jobs may arrive late, and machines may be booked for other things. The answer is a
timetable of slices, whose times are exact fractions.

## Making a timetable
Add the package to your project with `stet add PATH_TO_THIS_FOLDER local/jobslice`. Then put this in
src/main.stet, and start it with `stet run`:

```stet
import local/jobslice

fn main() {
  // Two jobs of size 5, on machines that do 2 and 1 units an hour.
  plan = jobslice.schedule([5, 5], [2, 1])
  Console.print("done at {plan.finish}, with {plan.interruptions} interruptions")
  for slice in plan.slices {
    Console.print("job {slice.job} on machine {slice.machine}: {slice.start} to {slice.end}")
  }
}
```

    done at 10/3, with 2 interruptions
    job 0 on machine 0: 0 to 5/3
    job 1 on machine 1: 0 to 5/3
    job 1 on machine 0: 5/3 to 10/3
    job 0 on machine 1: 5/3 to 10/3

Sizes and speeds are whole numbers, in any order, and may be 0. If yours aren't whole, multiply them
all by one factor, which changes no time. Jobs and machines are named by their indexes in the lists.

The timetable starts at 0 and ends at `finish`. Its `slices` are in order of start, and then of
machine. None is empty, and an unbroken run is a single slice. `interruptions` counts the times that
a job is stopped before it's done, to wait or to move. `bottleneck` names the `jobs` that determine
the finish, and the `machines` that they run on. With `schedule`, those jobs keep those machines
busy from start to finish.

A `Fraction` is made as `Fraction(10, 3)`, and `==` compares values. Its `numerator` and
`denominator` are big integers in lowest terms, so nothing overflows. It has `compare`, `sign`,
`add`, `sub`, `mul_int`, `div_int` and `to_float`.

### Arrivals and busy machines
`schedule_around` also takes the time at which each job arrives, and the periods in which a machine
can't work. Periods may come in any order, and may overlap, touch or be empty.

```stet
import local/jobslice { BusyPeriod, Fraction }

fn main() {
  // Three batteries come back at 0, 1/2 and 2. The fast charger is booked from 1 to 3.
  arrivals = [Fraction(0), Fraction(1, 2), Fraction(2)]
  busy = [BusyPeriod { machine: 0, start: Fraction(1), end: Fraction(3) }]
  plan = jobslice.schedule_around([10, 1, 1], [3, 1], arrivals, busy)
  Console.print("done at {plan.finish}, because of jobs {plan.bottleneck.jobs}")
}
```

    done at 14/3, because of jobs [0]

If you only want the finish, `earliest_finish` and `earliest_finish_around` take the same arguments
and are quicker. There are longer examples in demo/main.stet and demo/around.stet.

### When there are no swaps
There are two ways to avoid swaps, which are tried in this order. In both, each job runs in one
slice from its arrival.
1. **Each job has a machine of its own,** if there are enough. The largest job gets the fastest
   machine, the next largest the next fastest, and so on.
2. **Each job takes the fastest machine that's free until it's done.** The jobs choose in order of
   arrival, and the larger goes first if they arrive together. Only `schedule_around` tries this.

A way is used only if every job gets a machine, overlaps no busy period and ends by the earliest
possible finish. If neither works, no other assignment is looked for. All the jobs are then shared
out, so they may swap, or wait while a machine is free.

### Calls that are refused
Every call fails with a `Problem` if a size or a speed is negative, or if there's work and no speed
is above 0. The calls with arrivals fail with a `TimeProblem` if an arrival is negative, a period
starts before 0 or ends before it starts, there isn't exactly one arrival for each job, or a period
is of an unknown machine. jobslice.stet lists the cases of both types.

## Limits
The interruptions aren't always the fewest possible. On m working machines, `schedule` makes at most
2(m - 1), or m - 1 if the machines are equally fast. `schedule_around` makes at most 2m(c + 1),
where c is the number of different moments, after 0 and before the finish, at which a job arrives or
a period starts or ends.

The time that `schedule` takes grows as n log n. A million jobs on a thousand machines take about 5
seconds. The time and memory of `schedule_around` grow as the number of machines times the number of
jobs and periods. Two thousand jobs on 20 machines with 200 periods take about 0.1 seconds.

Exact times get long if the periods have hundreds of unrelated denominators. That same call then
takes up to about 3 seconds if those have 6 digits, and 20 seconds if they have 19. With
whole-number arrivals and periods, times stay short however many jobs there are. On up to four
machines with speeds up to a million, no denominator then has more than 100 digits.

A program that says `must not panic` can't call `schedule`, because it keeps checks such as the one
on fractions below. One that says `must only panic explicitly` can.

### Adding jobs one call at a time
You can fit in a new job by passing an earlier plan's slices as busy periods. **This gets slower and
slower if you do it for job after job,** even with whole numbers, because each call's fractions
build on the last one's. In one trial on three machines, 250 jobs took 0.7 seconds, 500 took 6
seconds, and 1,000 took over 40. For more than a few hundred jobs, do one of these instead:
- **Plan them in one call,** or in large batches. Those thousand jobs take 0.01 seconds in one call,
  and finish sooner too.
- **Round each period outward,** say to thousandths, with its start down and its end up. The
  thousand calls then take 1.5 seconds, or 0.2 if you also leave out periods that end before the new
  job arrives. The machines lose the time that's rounded off.

## What's proved and what's only tested
### Proved
Every timetable from `schedule` keeps these rules, whatever the sizes and speeds:
- No job runs on two machines at once, and no machine runs two jobs at once.
- Each job's slices deliver exactly its size, and every slice gets some work done.
- No slice starts before 0, and the last ends exactly at `finish`.
- No other timetable could end sooner.

`schedule` and `earliest_finish` are also proved to answer every call that they don't refuse, unless
the check on fractions below fails. And these are proved of every call that doesn't panic:
- All four calls refuse just the problems above, and report the first in the order that NOTES.md
  gives.
- `interruptions` counts every slice of a job after its first. For `schedule`, it's within the
  limit.
- The bottleneck from `schedule` is the smallest group of the largest jobs that takes longest on the
  fastest machines. The finish is its total size over its total speed.
- `schedule` uses only the fastest machines, and no more of them than there are jobs. It never
  returns a job to a machine.
- If one of a call's ways to avoid swaps works, the first that does gives the timetable. With
  `schedule`, the first works exactly when there are enough machines and no job would take longer
  than the largest. So enough equal machines never have an interruption.
- Whenever there's a timetable, the call for just the finish gives the same time. If every arrival
  is 0 and no period is given, the answer from `schedule_around` is the one from `schedule`.
- Adding, subtracting, multiplying, dividing and comparing fractions is exact.

### Checked on every call
With arrivals or busy periods, the search for the finish and the slicing aren't proved. Instead,
`schedule_around` checks its own answer, and would panic rather than return one that breaks a rule.
It's proved that an answer which passes keeps the four rules above, and these as well:
- No job runs before it arrives, and no machine runs a job during one of its busy periods.
- The finish is the time that the bottleneck's jobs need, and they're listed largest first.

`earliest_finish_around` makes no timetable, so it checks only that none could end sooner.

The proofs also rely on two smaller checks, which would panic too. Each sort by time is checked to
be in order, and each reduction of a fraction is checked to be exact.

### Only tested
Timetables are compared with slow, plain models, on many small cases and on generated ones. These
things rest on tests alone:
- The calls with arrivals answer every call that they don't refuse, so the checks never fail. The
  jobs can really be done by the time that `earliest_finish_around` gives.
- Some job runs whenever one could, and the slices are in order.
- The bottleneck's jobs run on the very machines that it names. With `schedule`, those run nothing
  else.
- With arrivals or busy periods, an unbroken run is a single slice, the interruptions are within the
  limit, and a tie between bottlenecks is settled as NOTES.md says.
- A way to avoid swaps that doesn't work for every job is used for none.
- Whole-number streams keep their times short, and large calls end in reasonable time.
- Fractions are in lowest terms, `to_float` is right, and fractions and problems print correctly.

### Where the proofs stop
The proofs rely on the claims of Stet's own libraries, some of which are assumed. They suppose that
there's enough memory, and enough stack to multiply and divide very long numbers. A denominator or a
divisor that you give has to be above 0, or the call panics.

## Working on the package
The calls and their claims are in jobslice.stet, and the rules are in NOTES.md. src/timeline.stet
explains the method of `schedule`, which is Gonzalez and Sahni's. src/slowest.stet, src/draft.stet
and src/gaps.stet explain that of `schedule_around`. The proofs are in src/proofs, and the tests'
models and helpers are in tests/support.

Check a change with `stet prove` and `stet test --scripts`. After changing a proof, also run
slow/importer.sh, which checks that it still passes in a user's project.
