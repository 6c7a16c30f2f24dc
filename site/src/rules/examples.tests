// Plans that several files' tests share.
import ./lab { Treatment }
import ./plan { Plan }

// Reads a row for each treatment in turn, with an x for each tank that gets it.
pub fn plan_of(rows: [Str]) -> Plan {
  var plan = Plan {}
  for index, row in rows {
    for tank, mark in row.replace(" ", "").bytes {
      if mark == 'x' { plan.toggle(tank, Treatment.all[index]) }
    }
  }

  plan
}

// Seven columns of Plackett and Burman's design. Any two treatments share exactly three tanks.
pub const balanced_rows: [Str; 7] = [
  "xx.x xx.. .x..",
  ".xx. xxx. ..x.",
  "x.xx .xxx ....",
  ".x.x x.xx x...",
  "..x. xx.x xx..",
  "...x .xx. xxx.",
  ".... x.xx .xxx",
]
