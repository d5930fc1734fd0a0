# Reviews

## 2027-01-07, at 012c49c
No bug found.

### Tried
All through a built program that imports the package:
- 812,000 random calls of up to 25 jobs and 8 machines, with ties, zeros, exact fits, the largest
  Ints, and periods that overlap, touch or are empty. An independent model agreed on NOTES.md's rules
  for timetables, the slices' order, lowest terms and own machines. In 622,000 of them it tried every
  group, to check the finish and the choice of bottleneck.
- 50,000 calls with odd arguments, of which 40,000 were refused, each for the right first problem.
  `to_float` gave the nearest float for 50,000 fractions.
- 10,000 calls of 2,000 jobs, on up to 20 machines with up to 200 periods. None panicked or took a
  second. Nor did 200,000 calls with repeating arrivals panic. The README's times are about right.
- Plans made around earlier plans, and a caller that says `must only panic explicitly`.

### For the owner to decide
The README or the notes allow each of these, but it could hurt a user.
1. **Enough machines can still mean swaps.** Sizes 5, 5 on speeds 2, 1 get 2 interruptions, where the
   ticket asks for none. That keeps SPEC.md's earliest finish, and is NOTES.md's open question.
2. **One period in the way brings back needless swaps.** A single job of size 10, on speeds 1, 1 with
   machine 0 busy from 0 to 1, 2 to 3, and so on up to 9, is moved 9 times. Machine 1 is always free,
   and would do it by the same finish with no move. The ticket says to leave such answers alone.
3. **Jobs can queue while machines stand empty.** Sizes 10, 10, 10, 10, 1 arrive at 0, 0, 0, 0, 100,
   on four machines of speed 1. All run on machine 3, so the fourth ends at 40, though it could end
   at 10. The finish of 101 is right.
4. **Adding jobs one call at a time makes the times ever longer,** even from whole numbers. On speeds
   22, 11, 7, let job i have size 1 + 7919i² mod 800 and arrive at 10i, and plan each around all the
   slices so far, as demo/around.stet does. After 1,000 jobs the finish's denominator has 753 digits.
   The calls took 37 s in all, and the last 0.13 s, where one call for all the jobs takes 0.014 s. On
   20 machines, 500 jobs took 2 minutes, and the last 1.2 s. The README doesn't warn of this use.
5. **Thousands of unrelated denominators take a minute.** With 2,000 jobs on 20 machines, and periods
   whose times have random 6-digit denominators, 200 periods take 2 s, 1,000 take 23 s and 2,000 take
   65 s.
6. **Nothing but the tests stops `earliest_finish_around` from answering too early.** It never did.
   But in a copy with one comparison of the search reversed, every claim was still proved, and sizes
   5, 5 arriving at 0, 1 on speeds 2, 1 got 7/2 for 11/3, with no warning. `schedule_around` panicked.
