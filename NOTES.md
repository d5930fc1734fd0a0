# Notes

## Open questions about the spec
None.

## Rules that must always hold
1. No job runs on two machines at once, and no machine runs two jobs at once.
2. Each job's slices deliver exactly its size.
3. No job runs before it arrives, and no machine runs a job during one of its busy periods.
4. The timetable ends exactly at the finish that it reports, and no timetable that respects the
   arrivals and busy periods could end sooner.
5. The bottleneck really determines the finish, which is the first moment when the fastest free
   machines, one for each of its jobs that has arrived, could have done its total size. With no
   arrivals or busy periods, it's the largest jobs.
6. The number of interruptions counts each slice of a job after its first, so a move counts. It's
   within the limits that README.md gives.
7. While a job that has arrived is unfinished and a working machine is free, some job is running.
8. The two calls agree: with every arrival at 0 and no busy periods, `schedule_around` answers as
   `schedule` does.
9. Every call gets a timetable, unless it has one of the problems that README.md lists.
10. If one of README.md's two ways to avoid swaps works, the first that does gives the timetable.
    Each job then has a single slice, from its arrival, and there are no interruptions.
11. A long stream of whole-number jobs on a few machines is planned in time about in proportion to
    its length. Its times don't get ever longer as it goes on.

## Other rules
- Of equal jobs or equal machines, the one with the lower index ranks first.
- If several groups determine the same finish, the bottleneck is the one with the fewest jobs, and
  then the one whose largest job ranks first.
- The bottleneck lists its jobs largest first, and the machines that they run on fastest first.
- With no work, the finish is 0 and the slices and the bottleneck are empty, even with no machines.
- A job of size 0 never delays the finish, however late it arrives. Such jobs, and machines of speed
  0, don't count when machines are given out to avoid swaps.
- A machine can work up to the start of a busy period, and again from its end. An empty period
  doesn't stop it.
- `schedule` uses only as many of the fastest machines as there are jobs, and never returns a job to
  a machine that it has left. `schedule_around` may use any working machine, and may return a job.
- A job may give way to one that arrives later.
- Jobs outside the bottleneck are only promised to end by the finish, and not as early as they could.
- If several things are wrong, the first negative size is reported, then the first negative speed,
  the lack of a working machine, the first negative arrival of a job, the first busy period that
  starts before 0 or else ends before it starts, a wrong number of arrivals, and last the first busy
  period of an unknown machine. Jobs of size 0 and machines of speed 0 need valid times too.
