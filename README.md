# jobslice
A Stet package that shares interruptible jobs among machines of different speeds, so that they all
finish at the earliest possible time. It returns a timetable whose times are exact fractions.

Add it to your project with `stet add PATH_TO_THIS_FOLDER local/jobslice`, and then:

```stet
import local/jobslice

fn main() {
  // Two jobs of size 5, on machines that do 2 and 1 units an hour.
  plan = jobslice.schedule([5, 5], [2, 1])
  Console.print("done at {plan.finish}, with {plan.interruptions} interruptions")
  for slice in plan.slices {
    Console.print("job {slice.job} on machine {slice.machine}: {slice.start} to {slice.end}")
  }
}
```

    done at 10/3, with 2 interruptions
    job 0 on machine 0: 0 to 5/3
    job 1 on machine 1: 0 to 5/3
    job 1 on machine 0: 5/3 to 10/3
    job 0 on machine 1: 5/3 to 10/3

demo/main.stet charges five batteries on three unequal chargers. Build it with
`stet build demo/main.stet -o tmp/demo`, and run `tmp/demo`. Its output begins:

    All charged after 25/6 h, with 2 interruptions.
    It can't be sooner: Ebike and Mower need all that time on fast and medium.

    fast   EEEEEEEEEEEEEEEEEEEEEEEEEEEEEEEEEEEEEEEMMMMMMMMMMMMMMMMMM
    medium MMMMMMMMMMMMMMMMMMMMMMMMMMMMMMMMMMMMMMMEEEEEEEEEEEEEEEEEE
    slow   SSSSSSSSSSSSSSSSSSSSSSSSSDDDDDDDDDDDDDDTTTTTTT...........

## Calls
`schedule(sizes, speeds)` takes two lists of Ints in any order, and names jobs and machines by their
indexes in those lists. It returns a `Schedule`:

| Field | What it is |
|-|-|
| `finish` | When the last slice ends. The timetable starts at 0. |
| `slices` | Each has a `job`, a `machine`, a `start` and an `end`. They're in order of start, and then of machine. |
| `interruptions` | How many times a job is stopped before it's done, to wait or to move. |
| `bottleneck` | The largest `jobs`, which determine the finish, and the fastest `machines`, which they keep busy until then. The finish is their total size over their total speed. |

`earliest_finish(sizes, speeds)` returns just the finish, and is quicker.

Both fail with a `Problem`: `:negative_size(job)`, `:negative_speed(machine)`, or
`:no_working_machine` if there's work and no speed is above 0. A size or a speed may be 0, and then
gets no slices. If yours aren't whole numbers, multiply them all by one factor, which changes no time.

A `Fraction` prints as `10/3`, and `==` compares values. It has a `numerator` and a `denominator`,
which are `big.Integer`s in lowest terms, and `compare`, `sign`, `add`, `sub`, `mul_int`, `div_int`
and `to_float`. Make one with `jobslice.Fraction(10, 3)`. A denominator or a divisor has to be above 0.

A program that says `must not panic` can't call `schedule`, which keeps guards such as the check on
reductions that's described below. One that says `must only panic explicitly` can.

Nothing overflows, whatever the Ints. The time grows as n log n: a million jobs on a thousand
machines take about 5 seconds. The method is Gonzalez and Sahni's, which on equal machines is
McNaughton's wrap-around rule. src/timeline.stet explains it.

## What's proved and tested
**Proved,** of `schedule`, for any sizes and speeds:
- No job runs on two machines at once, and no machine runs two jobs at once.
- Each job's slices deliver exactly its size. No slice is empty, is for a job of size 0 or is on a
  machine of speed 0, and no job has two slices on one machine.
- With fewer jobs than machines, only as many of the fastest machines are used as there are jobs.
- No slice starts before 0, and the last ends exactly at `finish`. No timetable for these jobs and
  machines ends sooner, at whatever fractional times it slices them.
- The bottleneck has the largest jobs, and as many of the fastest machines or else all that work.
  They're listed largest and fastest first, and equal ones by index. No other such group takes
  longer, and no smaller one takes as long. `finish` is exactly its total size over its total speed.
- `interruptions` counts every slice of a job after its first. On m machines that work, it's at most
  2(m - 1), or m - 1 if they're equal. It isn't always the fewest possible.
- `earliest_finish` gives the same finish.

And of both calls:
- A call fails exactly when a number is negative, or there's work and no working machine. It reports
  the first negative size, or else the first negative speed, or else the lack of a machine.
- Every other call ends with an answer, and doesn't panic, apart from the first two points below.

A `Fraction`'s `add`, `sub`, `mul_int`, `div_int`, `compare` and `sign` are proved to be exact too.

**Where the proofs stop:**
- They rely on the claims of Stet's own libraries, and suppose that there's enough memory, and
  enough stack for the recursion that multiplies and divides very long numbers.
- Finding the factor that reduces a fraction isn't proved: neither the library's gcd, nor this
  package's call of it. Each reduction is checked as it runs, and panics if it isn't exact, so a
  wrong factor couldn't make a time wrong. That's the only rule that's checked at run time, besides
  that a denominator or a divisor that you give is above 0.

**Only tested,** on every case of up to 5 jobs of sizes 1 to 5 and 4 machines of speeds 1 to 4, on
smaller ones in every order and with zeros, and on generated ones:
- The slices are in order of start, and then of machine.
- The bottleneck's jobs run on the very machines that it names, which run nothing else.

That fractions are in lowest terms, so that `==` compares their values, is only tested too. So are
`to_float`, the text of a `Fraction` or a `Problem`, and the running time.

The claims are in jobslice.stet, and their terms are defined in src/timetable.stet and
src/bottleneck.stet. To follow the proof of the slicing, start at src/proofs/steps.stet.
After changing a proof, run slow/importer.sh, which checks that it still passes in a user's project.
