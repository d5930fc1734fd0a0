# Notes

## Open questions about the spec
- **Are sizes and speeds whole numbers?** The spec only says that times are fractions. They're Ints
  here. Multiplying every size and speed by one factor changes no time, so a caller can scale.
- **What is an interruption?** Here it's each slice of a job after its first, so a move straight to
  another machine counts, even with no pause.
- **Must the interruptions be as few as possible?** The spec only asks for their number, and finding
  the fewest is NP-hard. They're kept within the classic bounds, which are in rule 6. But some are
  plainly needless: sizes 3, 2 and 2 on three equal machines get one, as the last job wraps around,
  though each job could have a machine to itself.

## Rules that must always hold
1. No job runs on two machines at once.
2. No machine runs two jobs at once.
3. Each job's slices deliver exactly its size.
4. The timetable ends exactly at the finish that it reports, and no timetable could end sooner.
5. The group that's said to determine the finish really does: it's the largest jobs, and they need
   all of that time on the fastest machines that they can use.
6. The number of interruptions is the true one. On m machines it's at most 2(m - 1), and at most
   m - 1 if their speeds are equal.
7. Any sizes and speeds get a timetable, unless one is negative, or there's work and no machine that
   can do it.

## Other rules
- If several groups determine the same finish, the bottleneck is the smallest of them.
- The bottleneck lists its jobs largest first and its machines fastest first. Of equal jobs or equal
  machines, the one with the lower index comes first.
- With no work, the finish is 0 and the slices and the bottleneck are empty, even with no machines.
- With fewer jobs than machines, only as many of the fastest machines are used as there are jobs.
- No slice is empty, and a job never returns to a machine that it has left.
- Jobs outside the bottleneck are only promised to end by the finish, and not as early as they could.
- If several things are wrong, the first negative size is reported, then the first negative speed,
  and then the lack of a working machine.
