#!/bin/sh
# Adds the library to a new project, as its users would, and calls it from there.
set -eu

library=$(cd "$(dirname "$0")/.." && pwd)
user=$(mktemp -d)
trap 'rm -rf "$user"' EXIT
cd "$user"

stet new . tool empty
stet add "$library" store/share_cut
cat > src/main.stet <<'STET'
import store/share_cut {
  Cover, Gap, HeldShift, History, Kind, Loss, Notice, Part, PastWeek, Person, Plan, Role, Roster,
  Shift, Shortage, Times,
}

fn main() {
  ann = Person {
    name: "Ann",
    rate: 15,
    shifts: [Shift { start: 6 * 60, end: 14 * 60 }],
    recent_weeks: [PastWeek { rostered: 0 }],
  }

  ben = Person {
    name: "Ben",
    rate: 15,
    shifts: [Shift { start: 12 * 60, end: 20 * 60 }],
    recent_weeks: [PastWeek { rostered: 8 * 60, lost: 4 * 60 }],
  }

  plan: Plan = share_cut.trim(Roster {
    staff: [ann, ben],
    cover: [Cover { start: 6 * 60, end: 20 * 60, people: 1 }, Cover { start: 360, end: 420, people: 2 }],
    budget: 232.50,
    minimum_shift: 4 * 60,
    notice: Notice { given_at: 0, owed: 24 * 60, late_pay: 50 },
  })

  loss: Loss = plan.losses[0]
  gap: Gap = plan.gaps[0]
  Console.print("{loss.minutes} {loss.late_pay} {plan.saving} {plan.shortfall} {gap.start}-{gap.end}")

  // Nia is new, and stocks shelves for the last hour of her shift.
  nia = Person { ..ann, name: "Nia", off_register: [Shift { start: 13 * 60, end: 14 * 60 }], recent_weeks: [] }
  open = Cover { start: 6 * 60, end: 12 * 60, people: 1 }
  second = share_cut.trim(Roster { staff: [nia, ben], cover: [open], budget: 225, minimum_shift: 4 * 60 })
  credit: History = second.recent[0]
  parts: List<Part> = nia.parts(second.kept[0][0] else panic("her shift is only shaved"))
  Console.print("{credit.lost}/{credit.rostered} {parts.map(part => (part.start, part.end))}")

  // Only Kay has keys, which are needed for an hour after she leaves.
  kay = Person { ..ann, name: "Kay", roles: [Role("keys")] }
  keys = Cover { start: 8 * 60, end: 15 * 60, people: 1, role: Role("Keys"), in_store: true }
  week = Roster { staff: [ben, kay], cover: [keys], budget: 0, minimum_shift: 4 * 60 }
  third = share_cut.trim(week)
  shortage: Shortage = third.shortages[0]
  held: HeldShift = third.held[0]
  kind: Kind = held.kinds[0]
  Console.print("{week.kind_name(shortage.kind)} {shortage.gaps.map(short => (short.start, short.end))}")
  Console.print("{week.staff[held.person] == kay} {held.left.start}-{held.left.end} {kind == keys.kind()}")

  // Ann would like a late start, and her two periods overlap.
  morning = Times([Shift { start: 7 * 60, end: 9 * 60 }, Shift { start: 0, end: 8 * 60 }])
  sleeper = Person { ..ann, offered_times: morning }
  fourth = share_cut.trim(Roster { staff: [sleeper, nia], cover: [], budget: 195, minimum_shift: 4 * 60 })
  Console.print("{sleeper.minutes_offered()} {fourth.kept[0] == [Shift { start: 9 * 60, end: 14 * 60 }]}")
}
STET

stet build --dev -o caller
printed=$(./caller)
expected="60 7.50 7.50 0.00 360-420
240/480 [(360, 780), (780, 810)]
Keys in store [(840, 900)]
true 480-840 true
180 true"
[ "$printed" = "$expected" ] || { echo "the caller printed '$printed'"; exit 1; }
