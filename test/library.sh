#!/bin/sh
# Adds the library to a new project, as its users would, and calls it from there.
set -eu

library=$(cd "$(dirname "$0")/.." && pwd)
user=$(mktemp -d)
trap 'rm -rf "$user"' EXIT
cd "$user"

stet new . tool empty
stet add "$library" store/share_cut
cat > src/main.stet <<'STET'
import store/share_cut { Cover, Gap, Loss, Notice, PastWeek, Person, Plan, Roster, Shift }

fn main() {
  ann = Person {
    name: "Ann",
    rate: 15,
    shifts: [Shift { start: 6 * 60, end: 14 * 60 }],
    recent_weeks: [PastWeek { rostered: 0 }],
  }

  ben = Person {
    name: "Ben",
    rate: 15,
    shifts: [Shift { start: 12 * 60, end: 20 * 60 }],
    recent_weeks: [PastWeek { rostered: 8 * 60, lost: 4 * 60 }],
  }

  plan: Plan = share_cut.trim(Roster {
    staff: [ann, ben],
    cover: [Cover { start: 6 * 60, end: 20 * 60, people: 1 }, Cover { start: 360, end: 420, people: 2 }],
    budget: 232.50,
    minimum_shift: 4 * 60,
    notice: Notice { given_at: 0, owed: 24 * 60, late_pay: 50 },
  })

  loss: Loss = plan.losses[0]
  gap: Gap = plan.gaps[0]
  Console.print("{loss.minutes} {loss.late_pay} {plan.saving} {plan.shortfall} {gap.start}-{gap.end}")
}
STET

stet build --dev -o caller
printed=$(./caller)
[ "$printed" = "60 7.50 7.50 0.00 360-420" ] || { echo "the caller printed '$printed'"; exit 1; }
