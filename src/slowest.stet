// Finds the earliest possible finish when jobs arrive late and machines are busy, and the group of
// jobs that determines it.
//
// The finish is the latest time of any group, but there are too many groups to try. What a group is
// given from now on depends only on how many of its jobs have arrived. So of the groups of each
// count, it's enough to follow the one with the most work left. Those with at least as many jobs as
// there are machines are all given the same, and need only one to be followed between them.

import big { Integer }
import ./bottleneck
import ./calendar { BusyPeriod, Span }
import ./fraction { Fraction }
import ./group_time

// The jobs are listed largest first.
pub data Group { jobs: List<Size>, time: Fraction }

// A group that's being followed. The work that it has left goes below 0 if it's ahead.
type Candidate { left: Fraction, count: Size, largest_rank: Size, last: Size? }

// Candidates share their earlier jobs, as chains through one list of links.
type Link { job: Size, previous: Size? }

// Returns the group that takes longest. Of several, it's the one with the fewest jobs, and then the
// one whose largest job ranks first. There has to be a working machine if there is any work.
pub fn find(sizes: [Int], speeds: [Int], arrivals: [Fraction], busy: [BusyPeriod]) -> Group {
  proved require calendar.none_is_backward(busy), arrivals.size == sizes.size
  claim group_time.is_group(result.jobs, sizes)
  claim group_time.is_time_of(result.jobs, sizes, speeds, arrivals, busy, result.time)
  claim group_time.is_lower_bound(sizes, speeds, arrivals, busy, result.time)

  group = search(sizes, speeds, arrivals, busy)
  if not group_time.check(group.jobs, sizes, speeds, arrivals, busy, group.time) {
    panic("the search knows its group's time")
  }

  group
}

fn search(sizes: [Int], speeds: [Int], arrivals: [Fraction], busy: [BusyPeriod]) -> Group {
  proved require arrivals.size == sizes.size

  (jobs, machines) = (bottleneck.ranked(sizes), bottleneck.ranked(speeds))
  if jobs.is_empty() { return Group { jobs: [], time: Fraction(0) } }
  var ranks = List.filled(sizes.size, Size(0))
  for rank, job in jobs { ranks[job] = rank }

  queue = calendar.by_arrival(jobs, sizes, arrivals)
  until = late_enough(sizes, arrivals[queue[queue.size - 1]], busy)

  // The candidate at index k uses up to k machines. The first is the empty group.
  var candidates = List<Candidate>(), links = List<Link>(), arrived: Size = 0
  candidates.push(Candidate { left: Fraction(0), count: 0, largest_rank: jobs.size, last: none })
  for span in calendar.spans(jobs, machines, speeds.size, arrivals, busy, until) {
    for job in queue[arrived..span.arrived] {
      admit(job, sizes[job], ranks[job], machines.size, edit candidates, edit links)
    }

    arrived = span.arrived
    rates = rates_in(span, speeds, candidates.size)
    length = span.end.sub(span.start)
    for k in 1..candidates.size {
      candidates[k].left = candidates[k].left.sub(length.mul_integer(rates[k]))
    }

    if arrived == jobs.size and candidates.all(candidate => candidate.left.sign() <= 0) {
      (last, time) = last_done(candidates[1..], rates[1..], span.end)
      return Group { jobs: members_of(last, links).sorted_by(job => ranks[job]), time }
    }
  }

  panic("every group is done in the last span")
}

// Even one machine of speed 1, which starts after the last change, would be done by this time.
fn late_enough(sizes: [Int], last_arrival: Fraction, busy: [BusyPeriod]) -> Fraction {
  var time = last_arrival
  for period in busy { time = time.max(period.end) }

  var size = Integer.from_int(0)
  for each_size in sizes { size = size.add_int(each_size) }
  time.add(Fraction.from_integer(size))
}

// Tries each candidate with a job that has just arrived.
fn admit(
  job: Size,
  size: Int,
  rank: Size,
  machine_count: Size,
  edit candidates: List<Candidate>,
  edit links: List<Link>,
) {
  work = Fraction(size)

  // Going downward, no candidate that has taken the job is offered it again.
  for k in reverse 0..candidates.size {
    Candidate { left, count, largest_rank, last } = candidates[k]
    grown = Candidate {
      left: left.add(work),
      count: count + 1,
      largest_rank: min(largest_rank, rank),
      last: links.size,
    }

    place = min(k + 1, machine_count)
    if place < candidates.size and not grown.beats(candidates[place]) { continue }
    links.push(Link { job, previous: last })
    if place < candidates.size { candidates[place] = grown } else { candidates.push(grown) }
  }
}

fn Candidate.beats(self, other: Candidate) -> Bool {
  order = @left.compare(other.left)
  order > 0 or (order == 0 and @wins_tie(other))
}

fn Candidate.wins_tie(self, other: Candidate) -> Bool {
  (@count, @largest_rank) < (other.count, other.largest_rank)
}

// Returns the total speed of the span's first k machines, for each k below `count`.
fn rates_in(span: Span, speeds: [Int], count: Size) -> List<Integer> {
  var rates = List<Integer>(), rate = Integer.from_int(0)
  for k in 0..count {
    rates.push(rate)
    if k < span.machines.size { rate = rate.add_int(speeds[span.machines[k]]) }
  }

  rates
}

// Returns the candidate that was done last, and when. All are done by `end`, and have worked at
// these rates up to then.
fn last_done(candidates: [Candidate], rates: [Integer], end: Fraction) -> (Candidate, Fraction) {
  // The time that each still needs is 0 or less.
  time_left = List.filled_by(rates.size, k => candidates[k].left.div_integer(rates[k]))
  var last: Size = 0
  for k, candidate in candidates {
    order = time_left[k].compare(time_left[last])
    if order > 0 or (order == 0 and candidate.wins_tie(candidates[last])) { last = k }
  }

  (candidates[last], end.add(time_left[last]))
}

fn members_of(candidate: Candidate, links: [Link]) -> List<Size> {
  var members = List<Size>(), next = candidate.last
  while next is some(at) {
    members.push(links[at].job)
    next = links[at].previous
  }

  members
}
