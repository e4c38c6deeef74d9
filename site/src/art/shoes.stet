// Each pair from the side, in a box of 176 by 112 with the toes to the right.
import ../rules/pair { Pair }

data Cut { upper: Literal, trim: Literal, sole: Literal, lacing: Literal }

const heeled_sole = "M13 87H50Q70 93 90 92H148Q152 97 146 100H86Q66 99 52 95L50 102H15Z"
const flat_sole = "M13 89H148Q153 97 145 102H17Q11 98 13 89Z"

const low_upper =
  "M16 90C12 72 14 58 19 50C32 58 48 58 60 46L68 44C82 58 102 66 124 70C142 73 150 82 148 94H60Z"

const laced = Cut {
  upper: low_upper,
  trim: "M118 69C142 72 150 82 148 94H114Q122 80 118 69ZM16 90C12 74 13 66 15 60Q36 68 42 91Z",
  sole: heeled_sole,
  lacing: "M70 47l-6 8M78 53l-6 8M86 58l-5 8M95 62l-5 8",
}

const canvas = Cut {
  upper: low_upper,
  trim: "M122 69C142 73 150 82 148 92H118Q125 80 122 69ZM30 89L52 66h9L40 89Z",
  sole: flat_sole,
  lacing: "M70 47l-6 8M78 53l-6 8M86 58l-5 8M95 62l-5 8",
}

const slip_on = Cut {
  upper: "M16 90C12 76 14 64 18 58C36 66 56 68 72 56L78 54C92 64 108 69 126 72C142 75 150 83 148 94H60Z",
  trim: "M82 57L98 65L84 86L70 80Z",
  sole: heeled_sole,
  lacing: "M100 72Q122 82 140 79",
}

const boot = Cut {
  upper: "M17 90C12 70 20 52 18 20Q42 26 62 16C64 44 84 62 120 68C142 72 150 82 148 94H60Z",
  trim: "M18 20Q42 26 62 16L64 28Q42 37 18 32ZM122 68C142 72 150 82 148 94H118Q126 80 122 68Z",
  sole: heeled_sole,
  lacing: "M65 34l-9 4M69 43l-8 5M76 51l-7 6M85 58l-6 7M95 63l-5 7",
}

const gumboot = Cut {
  upper: "M17 90C13 70 22 50 16 8Q42 13 68 8C64 30 62 52 76 62C90 70 112 69 128 72C144 75 149 84 148 94H60Z",
  trim: "M16 8Q42 13 68 8L66 20Q42 25 17 20Z",
  sole: heeled_sole,
  lacing: "M19 76Q50 84 76 80T142 81",
}

const high_heel = Cut {
  upper: "M20 66C14 54 16 42 22 34C40 56 72 82 104 79C112 74 116 73 122 75C138 80 150 90 150 99H96C76 97 56 70 20 66Z",
  trim: "M44 57Q58 42 76 50L86 77L77 74L71 57Q60 52 51 63Z",
  sole: "M19 64C56 68 76 95 96 97H150V101H95C76 100 62 82 48 77C38 80 37 92 38 102H28C28 88 26 76 19 64Z",
  lacing: "M110 83q5-7 10 0t10 2",
}

const clog = Cut {
  upper: "M62 84C62 66 68 54 76 48C92 58 110 62 128 65C144 68 151 76 150 84Z",
  trim: "M76 48L85 53Q73 66 73 84H62C62 66 68 54 76 48Z",
  sole: "M14 76Q40 76 62 83H151Q150 100 130 102H84Q70 94 56 94L52 102H18Z",
  lacing: "M82 79h.1M96 79h.1M110 79h.1M124 79h.1M138 79h.1",
}

const sandal = Cut {
  upper: "M17 90V58Q44 60 66 52L70 61Q48 69 27 68V90ZM98 90L104 67L115 70L110 90ZM122 90L126 74L136 78L134 90Z",
  trim: "M50 90L64 56L74 59L62 90ZM68 53L132 73L130 80L66 62Z",
  sole: flat_sole,
  lacing: "M22 96H140",
}

pub data Look { cut: Cut, upper: Literal, trim: Literal, sole: Literal }

fn look(cut: Cut, upper: Literal, trim: Literal, sole: Literal = "#3a281c") -> Look {
  Look { cut, upper, trim, sole }
}

pub const shop_sign = look(boot, "#d5a94e", "#b8892f", sole: "#8d6a2f")

pub table look_of(pair: Pair) -> Look {
  :fell_boots   => look(boot, "#9a5f2e", "#6b3d1c")
  :plimsolls    => look(canvas, "#cf4436", "#f6eedd", sole: "#efe4cd")
  :felt_boots   => look(boot, "#8d6ba3", "#f0e4d2", sole: "#a8865a")
  :brogues      => look(laced, "#f3e7cd", "#8c3a2e")
  :wellingtons  => look(gumboot, "#f0c02f", "#c9901a")
  :crepe_soles  => look(slip_on, "#5f6f8f", "#414e69", sole: "#e2c07c")
  :runners      => look(canvas, "#3f7fc1", "#f3d66b", sole: "#efe4cd")
  :satin_straps => look(high_heel, "#2f9a78", "#e0bb68")
  :marsh_boots  => look(gumboot, "#62793f", "#42552a")
  :clogs        => look(clog, "#c8603a", "#8f3e22", sole: "#dcb57c")
  :garden_boots => look(boot, "#4f8a6a", "#d9b382")
  :galoshes     => look(slip_on, "#6d2238", "#e0bb68", sole: "#1f1a1c")
  :sandals      => look(sandal, "#3f93a0", "#2d707c", sole: "#dfc48d")
  :lace_ups     => look(laced, "#f7f3ea", "#dcd6c8", sole: "#b49a72")
  :tourers      => look(laced, "#d99a4e", "#b6762e")
  :sensibles    => look(laced, "#8a5835", "#71452a")
  :loafers      => look(slip_on, "#b98f5c", "#8f683c")
  :oxfords      => look(laced, "#403d45", "#2a282e", sole: "#1f1a1c")
  :school_shoes => look(canvas, "#3b4566", "#2b334d", sole: "#2a2422")
  :court_shoes  => look(high_heel, "#9a9ca6", "#74767f")
  :sea_boots    => look(gumboot, "#35506b", "#e9dfc9")
}

pub view Shoes(pair: Pair) {
  <svg class="shoes" viewBox="0 0 176 112" aria-hidden="true">
    <ellipse class="shadow" cx="88" cy="106" rx="80" ry="5"/>
    <g class="far" transform="translate(22 -1)"><Shoe look={look_of(pair)}/></g>
    <g transform="translate(0 5)"><Shoe look={look_of(pair)}/></g>
  </svg>
}

pub view Shoe(look: Look) {
  <g class="shoe">
    <path d={look.cut.upper} fill={look.upper}/>
    <path d={look.cut.trim} fill={look.trim}/>
    <path d={look.cut.sole} fill={look.sole}/>
    <path class="lacing" d={look.cut.lacing}/>
  </g>
}
