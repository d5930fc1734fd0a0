// Shares interruptible jobs among machines of different speeds, so that they all finish as early as
// they can.
//
// A machine of speed s does s units of a job's size in each unit of time. Jobs and machines are
// named by their indexes in the lists of sizes and speeds.

pub module

import ./src/bottleneck
import ./src/fraction

pub type Fraction = fraction.Fraction

pub type Problem = negative_size(Size) | negative_speed(Size) | no_working_machine

pub Problem is Shown {
  fn text(self) -> Text {
    match self {
      :negative_size(job) => "job {job} has a negative size"
      :negative_speed(machine) => "machine {machine} has a negative speed"
      :no_working_machine => "there's work to do, and no machine has a speed above 0"
    }
  }
}

// Returns the earliest time by which all the jobs can be done.
pub fn earliest_finish(sizes: [Int], speeds: [Int]) -> Fraction fails Problem {
  if problem_with(sizes, speeds) is some(problem) { fail problem }
  group = bottleneck.find(sizes, speeds, bottleneck.ranked(sizes), bottleneck.ranked(speeds))
  bottleneck.time_needed(group, sizes, speeds)
}

fn problem_with(sizes: [Int], speeds: [Int]) -> Problem? {
  if sizes.find_where(size => size < 0) is some(job) { return :negative_size(job) }
  if speeds.find_where(speed => speed < 0) is some(machine) { return :negative_speed(machine) }
  has_work = sizes.any(size => size > 0)
  if has_work and not speeds.any(speed => speed > 0) { :no_working_machine } else { none }
}
