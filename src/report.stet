// Writes a plan out for the manager.
import unicode
import ./history { History }
import ./pay { Loss }
import ./plan { Plan }
import ./roster { Part, Person, Roster, Shift }
import ./staffing { Gap }
import ./week { Week, hours_text }

pub fn report(roster: Roster, plan: Plan, week: Week) -> Text {
  var sections: List<Text> = [
    "Revised roster for the week of {week.first_day}\n\n{shift_table(roster, plan, week)}",
    "Hours lost\n\n{loss_table(roster, plan)}",
  ]
  if not plan.gaps.is_empty() {
    sections.push("Registers that were already short\n\n{gap_table(plan, week)}")
  }

  if not plan.shortages.is_empty() {
    sections.push("Other cover that was already short\n\n{shortage_table(roster, plan, week)}")
  }

  if not plan.held.is_empty() {
    sections.push("Shifts kept for other cover\n\n{held_table(roster, plan, week)}")
  }

  sections.push(totals(roster, plan))
  sections.join("\n")
}

fn shift_table(roster: Roster, plan: Plan, week: Week) -> Text {
  var rows: List<List<Text>> = [["Name", "Shift", "Was"]]
  for p, person in roster.staff {
    var name = person.name
    for i, shift in person.shifts {
      for part in person.parts(shift) {
        left = left_of(part, plan.kept[p][i])
        var row: List<Text> = [name, left.map(rest => part_text(rest, week)) else "removed"]
        if left != part { row.push(part_text(part, week)) }
        rows.push(row)
        name = ""
      }
    }
  }

  unicode.format_table(rows, [])
}

// Returns what's left of one part, when `kept` is what's left of its shift.
fn left_of(part: Part, kept: Shift?) -> Part? {
  rest = try kept
  (start, end) = (max(part.start, rest.start), min(part.end, rest.end))
  if start < end { Part { ..part, start, end } } else { none }
}

fn part_text(part: Part, week: Week) -> Text {
  week.describe(part.start, part.end) + if part.is_on_register { "" } else { " off register" }
}

fn loss_table(roster: Roster, plan: Plan) -> Text {
  var rows: List<List<Text>> = [
    ["Name", "Was", "Now", "Lost", "Offered", "This week", "With recent", "Late pay", "Saving"],
  ]
  for p, person in roster.staff { rows.push(loss_row(person, plan.losses[p], plan.recent[p])) }

  unicode.format_table(rows, [
    :left,
    :right,
    :right,
    :right,
    :right,
    :right,
    :right,
    :right,
    :right,
  ])
}

fn loss_row(person: Person, loss: Loss, recent: History) -> List<Text> {
  rostered = person.rostered()
  [
    person.name,
    hours_text(rostered),
    hours_text(rostered - loss.minutes),
    hours_text(loss.minutes),
    hours_text(person.minutes_offered()),
    percent(loss.minutes, rostered),
    percent(recent.lost + loss.minutes, recent.rostered + rostered),
    "{loss.late_pay}",
    "{loss.saving}",
  ]
}

fn percent(part: Int, whole: Int) -> Text {
  if whole == 0 { return "-" }
  tenths = (part * 2000 + whole) / (whole * 2)
  "{tenths / 10}.{tenths % 10}%"
}

fn gap_table(plan: Plan, week: Week) -> Text {
  unicode.format_table(plan.gaps.map(gap => gap_row(gap, week)), [])
}

fn shortage_table(roster: Roster, plan: Plan, week: Week) -> Text {
  var rows = List<List<Text>>()
  for shortage in plan.shortages {
    for gap in shortage.gaps {
      rows.push(gap_row(gap, week) + [roster.kind_name(shortage.kind)])
    }
  }

  unicode.format_table(rows, [])
}

fn gap_row(gap: Gap, week: Week) -> List<Text> {
  [week.describe(gap.start, gap.end), "{gap.missing} too few"]
}

fn held_table(roster: Roster, plan: Plan, week: Week) -> Text {
  var rows = List<List<Text>>()
  for held in plan.held {
    kinds = held.kinds.map(kind => roster.kind_name(kind)).join(", ")
    period = week.describe(held.left.start, held.left.end)
    rows.push([roster.staff[held.person].name, period, kinds])
  }

  unicode.format_table(rows, [])
}

fn totals(roster: Roster, plan: Plan) -> Text {
  rows: List<List<Text>> = [
    ["Cost before", "{plan.cost}"],
    ["Saving", "{plan.saving}"],
    ["Cost now", "{plan.cost - plan.saving}"],
    ["Budget", "{roster.budget}"],
    ["Saving not made", "{plan.shortfall}"],
  ]
  unicode.format_table(rows, [:left, :right])
}
