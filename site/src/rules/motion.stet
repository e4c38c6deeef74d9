// The things that feet do in this town. Each leaves a mark of its own on a sole.

pub table Motion | label: Str | mark: Str    | marks: Str {
  kneeling       | "Kneeling" | "toe scuff"  | "toe scuffs"
  stairs         | "Stairs"   | "tread line" | "tread lines"
  dancing        | "Dancing"  | "pivot ring" | "pivot rings"
  cycling        | "Cycling"  | "pedal bite" | "pedal bites"
  waiting        | "Waiting"  | "rust bar"   | "rust bars"
  wading         | "Wading"   | "tide line"  | "tide lines"
  walking        | "Walking"  | "grit chip"  | "grit chips"
}
