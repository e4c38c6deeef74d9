// Where each outing leaves its mark on a pair of soles, which lie side by side with the toes up.
import random
import ../rules/life { Life, Outing }
import ../rules/motion { Motion }

// How far the middle of each sole is from the line between them.
pub const sole_offset = 92.0

pub data Mark { outing: Outing, x: F64, y: F64, turn: F64, size: F64 }

// The part of a sole that a motion wears. `x` runs from the middle of the sole toward its outer
// edge, and `y` from the toe. A mark may fall anywhere in the ellipse, turned by up to `sway`.
table Patch | x: F64 | y: F64 | width: F64 | height: F64 | turn: F64 | sway: F64 {
  toe       | -8.0   | 28.0   | 25.0       | 11.0        | 0.0       | 28.0
  forefoot  | -2.0   | 80.0   | 24.0       | 21.0        | 4.0       | 7.0
  ball      | -26.0  | 148.0  | 13.0       | 15.0        | 0.0       | 180.0
  instep    | 4.0    | 206.0  | 16.0       | 17.0        | -8.0      | 9.0
  arch      | 7.0    | 268.0  | 8.0        | 25.0        | 12.0      | 13.0
  edge      | 50.0   | 150.0  | 9.0        | 34.0        | 0.0       | 7.0
  heel      | 12.0   | 384.0  | 27.0       | 23.0        | 0.0       | 180.0
}

table patch_worn_by(motion: Motion) -> Patch {
  :kneeling => :toe
  :stairs   => :forefoot
  :dancing  => :ball
  :cycling  => :instep
  :waiting  => :arch
  :wading   => :edge
  :walking  => :heel
}

fn mark_of(outing: Outing) -> Mark {
  claim result.outing == outing

  patch = patch_worn_by(outing.motion)
  var luck = random.stream(Int(outing.owner) * 10 + Int(outing.motion), outing.week)
  angle = (360.0 * luck.float()).to_radians()
  reach = luck.float().sqrt()
  side = if outing.week % 2 == 0 { 1.0 } else { -1.0 }
  Mark {
    outing,
    x: side * (sole_offset + patch.x + patch.width * reach * angle.cos()),
    y: patch.y + patch.height * reach * angle.sin(),
    turn: side * (patch.turn + patch.sway * (2.0 * luck.float() - 1.0)),
    size: 0.75 + 0.4 * luck.float(),
  }
}

// These are all the marks that are ever drawn on a sole.
pub fn marks_on(life: Life) -> List<Mark> {
  // There's one mark for each outing on these soles, and no other.
  claim result.map(mark => mark.outing) == life.wear()
  claim every mark in result {
    life.diary.has(mark.outing)
      and mark.outing.owner == life.owner
      and mark.outing.pair == life.pair
  }

  life.wear().map(mark_of)
}

// The place in `marks` of the one that's nearest to a point, if any is within reach of it.
pub fn nearest(marks: [Mark], x: F64, y: F64) -> Size? {
  reach = 30.0
  var found: Size? = none, least = reach
  for i, mark in marks {
    distance = (mark.x - x).hypot(mark.y - y)
    if distance < least { (found, least) = (i, distance) }
  }

  found
}
