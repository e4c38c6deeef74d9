// The view across the counter.
import ../rules/life { Regular }
import ./outdoors { Tree, Weather }
import ./portraits { Mood, Portrait }

pub view Interior(customer: Regular, mood: Mood) {
  <svg class="interior" viewBox="0 0 420 214" aria-hidden="true">
    <rect fill="#d9bf8f" width="420" height="214"/>
    <path
      stroke="#cfb27e"
      stroke-width="9"
      stroke-dasharray="9 15"
      d="M0 4H420"
      transform="scale(1 18)"
    />
    <rect fill="#2c4d42" y="146" width="420" height="68"/>
    <WindowView/>
    <Clock/>
    <g transform="translate(182 -6) scale(0.94)">
      <g class="customer" key={customer}><Portrait regular={customer} mood={mood}/></g>
    </g>
    <rect fill="#8a5a34" y="197" width="420" height="17"/>
    <rect fill="#a87445" y="197" width="420" height="5"/>
    <path
      fill="#e0bb68"
      d="M122 192a15 15 0 0 1 30 0ZM118 193h38v4h-38ZM135 171h4v7h-4ZM131 169h12v3h-12Z"
    />
  </svg>
}

view WindowView() {
  <svg x="20" y="20" width="156" height="122" viewBox="0 0 156 122">
    <rect class="sky" width="156" height="122"/>
    <rect class="water" y="76" width="156" height="30"/>
    <path fill="#8d8a86" d="M110 100V46l9-16l9 16V82h22v18Z"/>
    <path class="hill" d="M0 96Q50 84 90 96T156 92V122H0Z"/>
    <g transform="translate(42 118) scale(0.42)"><Tree/></g>
    <Weather width={170} height={160} count={9}/>
  </svg>
  <path fill="none" stroke="#f6eedd" stroke-width="6" d="M20 20H176V142H20Z"/>
  <path stroke="#f6eedd" stroke-width="3" d="M98 20V142M20 72H176"/>
  <rect fill="#efe2c6" x="12" y="141" width="172" height="8" rx="2"/>
}

view Clock() {
  <g transform="translate(382 48)">
    <path class="pendulum" d="M0 0V44m-4 0a4 4 0 1 0 8 0a4 4 0 1 0-8 0"/>
    <circle fill="#fbf6ea" stroke="#6b4428" stroke-width="5" r="20"/>
    <path fill="none" stroke="#35271c" stroke-width="2" stroke-linecap="round" d="M-8-5L0 0L2-13"/>
  </g>
}
