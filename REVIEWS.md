# Reviews

## 2027-01-07, at 012c49c
No bug found.

### Tried
All through a built program that imports the package:
- 812,000 random calls of up to 25 jobs and 8 machines, with ties, zeros, exact fits, the largest
  Ints, and periods that overlap, touch or are empty. An independent model agreed on NOTES.md's rules
  for timetables, the slices' order, lowest terms and own machines. In 622,000 of them it tried every
  group, to check the finish and the choice of bottleneck.
- 50,000 calls with odd arguments, of which 40,000 were refused, each for the right first problem.
  `to_float` gave the nearest float for 50,000 fractions.
- 10,000 calls of 2,000 jobs, on up to 20 machines with up to 200 periods. None panicked or took a
  second. Nor did 200,000 calls with repeating arrivals panic. The README's times are about right.
- Plans made around earlier plans, and a caller that says `must only panic explicitly`.

### For the owner to decide
The README or the notes allow each of these, but it could hurt a user.
1. **Enough machines can still mean swaps.** Sizes 5, 5 on speeds 2, 1 get 2 interruptions, where the
   ticket asks for none. That keeps SPEC.md's earliest finish, and is NOTES.md's open question.
2. **One period in the way brings back needless swaps.** A single job of size 10, on speeds 1, 1 with
   machine 0 busy from 0 to 1, 2 to 3, and so on up to 9, is moved 9 times. Machine 1 is always free,
   and would do it by the same finish with no move. The ticket says to leave such answers alone.
3. **Jobs can queue while machines stand empty.** Sizes 10, 10, 10, 10, 1 arrive at 0, 0, 0, 0, 100,
   on four machines of speed 1. All run on machine 3, so the fourth ends at 40, though it could end
   at 10. The finish of 101 is right.
4. **Adding jobs one call at a time makes the times ever longer,** even from whole numbers. On speeds
   22, 11, 7, let job i have size 1 + 7919i² mod 800 and arrive at 10i, and plan each around all the
   slices so far, as demo/around.stet does. After 1,000 jobs the finish's denominator has 753 digits.
   The calls took 37 s in all, and the last 0.13 s, where one call for all the jobs takes 0.014 s. On
   20 machines, 500 jobs took 2 minutes, and the last 1.2 s. The README doesn't warn of this use.
5. **Thousands of unrelated denominators take a minute.** With 2,000 jobs on 20 machines, and periods
   whose times have random 6-digit denominators, 200 periods take 2 s, 1,000 take 23 s and 2,000 take
   65 s.
6. **Nothing but the tests stops `earliest_finish_around` from answering too early.** It never did.
   But in a copy with one comparison of the search reversed, every claim was still proved, and sizes
   5, 5 arriving at 0, 1 on speeds 2, 1 got 7/2 for 11/3, with no warning. `schedule_around` panicked.

## 2027-01-07, at 956612f
One bug found, in running time. No answer was wrong, and nothing panicked.

### Bug: `schedule_around` can take minutes on two machines, with only whole numbers
**Input.** Two nearly equal machines get a steady stream of jobs, and one job comes much later:
- The speeds are 1,000,000 and 999,999.
- There are n jobs of size 30,000,000, which arrive in pairs at 0, 60, 120 and so on.
- One more job, of size 1, arrives at 1,000,000.
- Machine 1 is busy from 60k to 60k + 5, for each k from 0 to n/2 - 1.

```stet
sizes = List.filled(n, 30_000_000) + [1]
arrivals = List.filled_by(n, i => Fraction(60 * (i / 2))) + [Fraction(1_000_000)]
busy = List.filled_by(n / 2, k => {
  BusyPeriod { machine: 1, start: Fraction(60 * k), end: Fraction(60 * k + 5) }
})
plan = jobslice.schedule_around(sizes, [1_000_000, 999_999], arrivals, busy)
```

**The right answer** is a timetable that ends at 1,000,000 + 1/1,000,000, in under a second. The
README says that time and memory grow as the machines times the jobs and periods, and warns only of
periods with unrelated denominators. Here every denominator is 1. No long fraction is needed, since
machine 0 alone could do each pair just as the next arrives.

**What it did.** The finish is right, but each doubling of n takes 6 or 7 times as long:

| n | Time, in a `stet build` | Digits in the last slices' denominators |
|-|-|-|
| 1,000 | 0.4 s | 3,000 |
| 2,000 | 2.4 s | 6,000 |
| 4,000 | 16 s | 12,000 |
| 8,000 | 109 s | 24,000 |
| 10,000 | 206 s | 30,000 |

**How narrow it is.** It took minutes only with nearly equal speeds, about one machine's worth of
work, repeating periods and a much later job.
- With n = 8,000, any one of these brings it under 0.05 s: leaving out the late job, equal speeds, a
  first speed of 1,000,001, a second speed of 990,000, or sizes of 29,999,000.
- The fit needn't be exact. With sizes of 30,001,000, n = 8,000 takes 56 s, where
  `earliest_finish_around` takes 0.01 s. With speeds 1,000,003 and 999,983, n = 2,000 is as slow as
  in the table.
- Smaller numbers show it less. With speeds 7,400 and 7,399 and sizes of 222,000, n = 8,000 takes
  3.6 s, and reaches 2,736 digits.

### Tried
The first review mostly drew random calls, on up to 20 machines. This one tried:
- 2,000 calls built from a full timetable with a known finish, of up to 805 jobs on 40 machines. Each
  was also shifted in time, rescaled, shuffled, given split, doubled and irrelevant periods, and had
  one size, speed or arrival changed. The finishes moved as they should, and the timetables passed an
  independent check.
- 7,000 calls of 2,000 jobs on 20 machines in regular shapes, such as bursts, rising sizes and nested
  periods. With whole numbers they took under 0.1 s, with fractional arrivals under 0.5 s, and with
  6-digit denominators in the periods too, up to 3.7 s.
- Doubling 17 shapes up to 40,000 jobs or 10,000 machines, or 200,000 of each for `schedule`. The
  times grew as the README says.
- Searches for the most interruptions, which reached 7/8 of the limit, and for the longest fractions,
  which led to the bug.
- 40,000 pairs of fractions of up to thousands of digits, against Python's: arithmetic, lowest terms,
  text, and `to_float` at ties and at both ends of the floats' range. All agreed.
- The README's two examples, `stet release` and `stet prove deps` in a new importing project, and the
  package's tests as JavaScript and as Wasm. All passed.

### For the owner to decide
The first review's six points still stand. The README and the notes allow this one too:

7. **A steady stream on equal machines is swapped all the time.** On 20 machines of speed 1, let 2,000
   jobs of size 20 arrive at 0, 1, 2 and so on. A machine is free for each as it arrives, so job i
   could run on machine i mod 20, with no swap and the same finish of 2019. The timetable has 37,412
   interruptions, or about 19 for each job.
