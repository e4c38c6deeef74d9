// What changes with the seasons. The colors come from the page's `data-season`, in style.css.

// The tree stands at the origin.
pub view Tree() {
  <g class="tree">
    <path class="trunk" d="M0 0C4-50-4-80 0-112"/>
    <path
      class="trunk boughs"
      d="M0-110C-2-150 2-180-4-214M0-80C-20-100-40-116-54-160M0-96C22-114 40-136 50-180"
    />
    <path
      class="trunk twigs"
      d="M-1-160L-26-200M0-174L22-218M-42-130L-76-148M-48-144L-36-182M36-140L74-162M44-160L28-192M-4-214L-12-238"
    />
    <g class="crown">
      <circle cx="-48" cy="-158" r="42"/>
      <circle cx="46" cy="-170" r="46"/>
      <circle cx="-4" cy="-204" r="52"/>
      <circle cx="0" cy="-150" r="40"/>
    </g>
    <path
      class="blossom"
      d="M-62-160h.1M-38-182h.1M-20-226h.1M14-212h.1M52-190h.1M66-160h.1M24-158h.1M-18-144h.1M-6-186h.1M-70-140h.1M34-234h.1"
    />
  </g>
}

// Petals, leaves or snow, drifting down over a box of this size.
pub view Weather(width: Int, height: Int, count: Int) {
  for i in 0..count {
    <g transform="translate({(i * 197 + 31) % width} 0) scale({F64(height) / 200.0})">
      <ellipse
        class="flake"
        cy="-6"
        rx={1.2 + F64(i % 3) * 0.4}
        ry="1.2"
        style.animation-duration="{9 + i % 5}s"
        style.animation-delay="{-(i * 7 % 13)}s"
      />
    </g>
  }
}
