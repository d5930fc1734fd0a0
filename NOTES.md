# Notes

## Open questions about the spec
None.

## Rules that must always hold
1. No job runs on two machines at once.
2. No machine runs two jobs at once.
3. Each job's slices deliver exactly its size.
4. No job runs before it arrives, and no machine runs a job during one of its busy periods.
5. The timetable ends exactly at the finish that it reports, and no timetable that respects the
   arrivals and busy periods could end sooner. The finish is never delayed to save a swap.
6. The group that's said to determine the finish really does: the finish is the first moment when
   the fastest free machines, one for each of its jobs that has arrived, could have done its total
   size. With no arrivals or busy periods, it's the largest jobs.
7. The number of interruptions is the true one: each slice of a job after its first, so a move counts.
   On m machines that work, `schedule` has at most 2(m - 1), and at most m - 1 if their speeds are
   equal. `schedule_around` has at most 2m(c + 1), where c is the number of different moments, after
   0 and before the finish, at which a job arrives or a busy period starts or ends.
8. While a job that has arrived is unfinished and a working machine is free, some job is running.
9. If every arrival is 0 and there are no busy periods, `schedule_around` answers as `schedule` does.
10. Every call gets a timetable, unless a size, a speed or an arrival is negative, there's work and
    no machine that can do it, a busy period starts before 0 or ends before it starts, or the times
    don't match the jobs and machines.
11. A job that's given a machine of its own runs there in a single slice from its arrival, and no
    other job runs on that machine. README.md says when jobs are given them, and which.
12. A timetable in which jobs are given machines of their own has no interruptions.
13. A long stream of whole-number jobs on a few machines is planned in time about in proportion to
    its length. Its times don't get ever longer as it goes on.
14. If jobs aren't given machines of their own, but can all run whole from their arrivals by
    README.md's rule, that's the timetable. Each has one slice, and there are no interruptions.

## Other rules
- Sizes and speeds are whole numbers, and times are exact fractions.
- If several groups determine the same finish, the bottleneck is the one with the fewest jobs, then
  the one with the largest job, and then the one where that job has the lower index.
- The bottleneck lists its jobs largest first and its machines fastest first. Of equal jobs or equal
  machines, the one with the lower index comes first. Its machines are those that its slices run on.
- With no work, the finish is 0 and the slices and the bottleneck are empty, even with no machines.
- A job of size 0 never delays the finish, however late it arrives.
- Busy periods come in any order, and may overlap, touch or be empty. A machine can work up to the
  start of one, and again from its end. An empty one doesn't stop it.
- No slice is empty, and an unbroken run of one job on one machine is a single slice.
- `schedule` uses only as many of the fastest machines as there are jobs, and never returns a job to
  a machine that it has left. `schedule_around` may use any working machine, and may return a job.
- Interruptions need not be the fewest possible. A job may give way to one that arrives later.
- Jobs outside the bottleneck are only promised to end by the finish, and not as early as they could.
- If several things are wrong, the first negative size is reported, then the first negative speed,
  the lack of a working machine, the first negative arrival of a job, the first busy period that
  starts before 0 or else ends before it starts, a wrong number of arrivals, and last the first busy
  period of an unknown machine. Jobs of size 0 and machines of speed 0 need valid times too.
