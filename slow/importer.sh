#!/bin/sh
# Proves a program that imports the package. Its `stet prove` goes through our proofs again, without
# proofs/found, so one that only just passes here can fail for a user. Run this after changing one.
set -e
package=$(cd "$(dirname "$0")/.." && pwd)
folder=$(mktemp -d)
trap 'rm -rf "$folder"' EXIT

stet new "$folder/user" tool empty
cd "$folder/user"
stet add "$package" local/jobslice
cat > src/main.stet <<'END'
import local/jobslice

fn main() {
  plan = jobslice.schedule([5, 5], [2, 1])
  Console.print("{plan.finish} is {jobslice.earliest_finish([5, 5], [2, 1])}")
  late = jobslice.schedule_around([5, 5], [2, 1], [jobslice.Fraction(0), jobslice.Fraction(1)], [])
  Console.print("{late.finish}")
}
END
stet prove --fresh
stet prove deps
