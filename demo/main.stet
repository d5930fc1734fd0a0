// Charges five batteries on three unequal chargers, and prints when to swap them.

import jobslice { Fraction, Schedule }

const batteries: List<Text> = ["Ebike", "Mower", "Scooter", "Drill", "Torch"]
const watt_hours: List<Int> = [700, 550, 110, 60, 30]
const chargers: List<Text> = ["fast", "medium", "slow"]
const watts: List<Int> = [200, 100, 60]

const chart_width = 57

// Draws one charger's time. A column has the initial of the battery that's on it halfway through.
fn chart_row(plan: Schedule, charger: Size) -> Text {
  var row = ""
  for column in 0..chart_width {
    time = plan.finish.mul_int(2 * column + 1).div_int(2 * chart_width)
    running = plan.slices.first_where(
      slice => slice.machine == charger
        and slice.start.compare(time) <= 0
        and time.compare(slice.end) < 0
    )

    row.add(if running is some(slice) { batteries[slice.job].first_bytes(1) } else { "." })
  }

  row
}

fn hours(time: Fraction) -> Text { "{time} h" }

fn main() {
  plan = jobslice.schedule(watt_hours, watts)
  Console.print("All charged after {hours(plan.finish)}, with {plan.interruptions} interruptions.")

  largest = plan.bottleneck.jobs.map(job => batteries[job]).join(" and ")
  fastest = plan.bottleneck.machines.map(machine => chargers[machine]).join(" and ")
  Console.print("It can't be sooner: {largest} need all that time on {fastest}.\n")

  for charger, name in chargers { Console.print("{name.pad_end(7)}{chart_row(plan, charger)}") }

  Console.print("")
  for slice in plan.slices {
    place = "{batteries[slice.job].pad_end(7)} on {chargers[slice.machine].pad_end(6)}"
    Console.print("{place} from {hours(slice.start)} to {hours(slice.end)}")
  }
}
