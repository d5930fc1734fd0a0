# jobslice
A Stet package that shares interruptible jobs among machines of different speeds, so that they all
finish at the earliest possible time. It returns a timetable whose times are exact fractions.

Add it to your project with `stet add PATH_TO_THIS_FOLDER local/jobslice`, and then:

```stet
import local/jobslice

fn main() {
  // Two jobs of size 5, on machines that do 2 and 1 units an hour.
  plan = jobslice.schedule([5, 5], [2, 1])
  Console.print("done at {plan.finish}, with {plan.interruptions} interruptions")
  for slice in plan.slices {
    Console.print("job {slice.job} on machine {slice.machine}: {slice.start} to {slice.end}")
  }
}
```

    done at 10/3, with 2 interruptions
    job 0 on machine 0: 0 to 5/3
    job 1 on machine 1: 0 to 5/3
    job 1 on machine 0: 5/3 to 10/3
    job 0 on machine 1: 5/3 to 10/3

demo/main.stet charges five batteries on three unequal chargers. Build it with
`stet build demo/main.stet -o tmp/demo`, and run `tmp/demo`. Its output begins:

    All charged after 25/6 h, with 2 interruptions.
    It can't be sooner: Ebike and Mower need all that time on fast and medium.

    fast   EEEEEEEEEEEEEEEEEEEEEEEEEEEEEEEEEEEEEEEMMMMMMMMMMMMMMMMMM
    medium MMMMMMMMMMMMMMMMMMMMMMMMMMMMMMMMMMMMMMMEEEEEEEEEEEEEEEEEE
    slow   SSSSSSSSSSSSSSSSSSSSSSSSSDDDDDDDDDDDDDDTTTTTTT...........

## Calls
`schedule(sizes, speeds)` takes two lists of Ints in any order, and names jobs and machines by their
indexes in those lists. It returns a `Schedule`:

| Field | What it is |
|-|-|
| `finish` | When the last slice ends. The timetable starts at 0. |
| `slices` | Each has a `job`, a `machine`, a `start` and an `end`. They're in order of start, and then of machine. |
| `interruptions` | How many times a job is stopped before it's done, to wait or to move. |
| `bottleneck` | The largest `jobs`, which determine the finish, and the fastest `machines`, which they keep busy until then. The finish is their total size over their total speed. |

`earliest_finish(sizes, speeds)` returns just the finish, and is quicker.

Both fail with a `Problem`: `:negative_size(job)`, `:negative_speed(machine)`, or
`:no_working_machine` if there's work and no speed is above 0. A size or a speed may be 0, and then
gets no slices. If yours aren't whole numbers, multiply them all by one factor, which changes no time.

A `Fraction` prints as `10/3`, and `==` compares values. It has a `numerator` and a `denominator`,
which are `big.Integer`s in lowest terms, and `compare`, `sign`, `add`, `sub`, `mul_int`, `div_int`
and `to_float`. Make one with `jobslice.Fraction(10, 3)`. A denominator or a divisor has to be above 0.

Nothing overflows, whatever the Ints. The time grows as n log n: a million jobs on a thousand
machines take about 5 seconds. The method is Gonzalez and Sahni's, which on equal machines is
McNaughton's wrap-around rule. src/timeline.stet explains it.

## What's proved, checked and tested
**Proved,** for every call that returns:
- No timetable for these jobs and machines ends before `finish`, however it slices them.
- The bottleneck has the largest jobs, and as many of the fastest machines or else all that work.
  `finish` is exactly their total size over their total speed, and `earliest_finish` gives the same.
- A call fails exactly when a number is negative, or there's work and no working machine.

**Checked on every call** of `schedule`, which panics rather than return a timetable that breaks one
of these. The check is proved to let no such timetable through.
- No job runs on two machines at once, and no machine runs two jobs at once.
- Each job's slices deliver exactly its size.
- No slice starts before 0, and the last ends exactly at `finish`.

**Only tested,** on every case of up to 5 jobs of sizes 1 to 5 and 4 machines of speeds 1 to 4, and
on generated ones:
- The slicing always passes that check, so that no call panics.
- `interruptions` is the true count. On m machines it's at most 2(m - 1), or m - 1 if they're equal.
  It isn't always the fewest possible.
- The slices are in the order above, and the bottleneck's machines run only its jobs.

Which `Problem` is reported, and that fractions are in lowest terms, are only tested too.
