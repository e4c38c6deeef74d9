// A pair of soles and their wear, in a box that runs from (-200, -20) to (200, 440).
import ../rules/motion { Motion }
import ./marks { Mark, sole_offset }

const outline =
  "M-14 2C22-4 58 40 70 100C80 150 72 190 60 232C52 264 50 290 52 330C56 385 36 420 0 420"
    + "C-36 420-54 388-50 335C-48 300-34 272-38 240C-42 208-68 180-70 130C-72 70-52 8-14 2Z"

const heel = "M-48 322Q2 302 51 322C57 384 36 420 0 420C-36 420-55 386-48 322Z"

table shape_of(motion: Motion) -> Str {
  :kneeling => "M-6 7L-5-8M0 9V-10M6 6L5-7"
  :stairs   => "M-29 0H29M-20 3H14"
  :dancing  => "M20 0A20 20 0 1 1 14-14M-10 0A10 10 0 1 1-3 9"
  :cycling  => "M-24 0h3M-15 0h3M-6 0h3M3 0h3M12 0h3M21 0h3"
  :waiting  => "M-25 0H25"
  :wading   => "M0-26q-6 6-1 13t0 13t1 13t-1 13"
  :walking  => "M-4-3L2-5L6 0L1 5L-5 3Z"
}

// One mark's shape at the origin, which is also how the cobbler's card shows it.
pub view MarkShape(motion: Motion) {
  <path class="shape" data-motion={motion.name} d={shape_of(motion)}/>
}

// The marks of a `lit` motion stand out from the rest.
pub view Soles(marks: [Mark], lit: Motion? = none) {
  <g class="soles">
    <BareSole side={-1}/>
    <BareSole side={1}/>
    for i, mark in marks key i {
      <g
        class="mark"
        class.dimmed={lit is not none and lit != mark.outing.motion}
        class.sore={mark.outing.pair.hurts_for(mark.outing.motion)}
        data-motion={mark.outing.motion.name}
        transform="translate({mark.x.to_fixed(1)} {mark.y.to_fixed(1)}) rotate({mark.turn.to_fixed(0)}) scale({mark.size.to_fixed(2)})"
      >
        <ellipse class="smudge" rx="24" ry="15"/>
        <MarkShape motion={mark.outing.motion}/>
      </g>
    }
  </g>
}

view BareSole(side: Int) {
  <g transform="scale({side} 1) translate({sole_offset} 0)">
    <path class="welt" d={outline}/>
    <path class="leather" d={outline}/>
    <path class="grime" d={outline}/>
    <path class="stitches" d={outline} transform="translate(0 8) scale(0.9 0.962)"/>
    <path class="heel" d={heel}/>
    <path class="nails" d="M-39 332C-44 384-28 410 0 410C28 410 46 382 42 332"/>
  </g>
}

// The paints that every drawing of soles refers to. The page draws this once.
pub view Paints() {
  <svg class="paints" aria-hidden="true">
    <radialGradient id="smudge">
      <stop offset="0" stop-color="#5a3718" stop-opacity="0.16"/>
      <stop offset="1" stop-color="#5a3718" stop-opacity="0"/>
    </radialGradient>
    <radialGradient id="grime" cy="0.4" r="0.62">
      <stop offset="0.45" stop-color="#7a4a20" stop-opacity="0"/>
      <stop offset="1" stop-color="#7a4a20" stop-opacity="0.38"/>
    </radialGradient>
  </svg>
}
