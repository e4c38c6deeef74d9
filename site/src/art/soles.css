.welt { fill: var(--upper, #4a3222); stroke: var(--upper, #4a3222); stroke-width: 13; }
.leather { fill: var(--leather, var(--tan)); stroke: #5a3b20; stroke-width: 2; }
.grime { fill: url(#grime); opacity: var(--grime, 1); }
.smudge { fill: url(#smudge); }
.paints { position: absolute; width: 0; height: 0; }
.heel { fill: var(--heel, #c49a66); stroke: #6f4a28; stroke-width: 2; }
.stitches { fill: none; stroke: #8a6238; stroke-width: 1.2; stroke-dasharray: 4 4; opacity: 0.7; }

.nails {
  fill: none;
  stroke: var(--dark-brass);
  stroke-width: 3;
  stroke-linecap: round;
  stroke-dasharray: 0 17.4;
}

.mark { transition: opacity 0.25s; }
.mark.dimmed { opacity: 0.3; }

/* Someone whose shoes hurt comes down harder. */
.mark.sore { --weight: 1.5; }

.shape {
  fill: none;
  stroke: var(--ink);
  stroke-width: calc(var(--line) * var(--weight, 1));
  stroke-linecap: round;
  stroke-linejoin: round;
  opacity: var(--strength, 0.72);
}

.shape[data-motion="kneeling"] { --ink: #3f5a22; --line: 1.8px; }
.shape[data-motion="stairs"] { --ink: #4a2f1a; --line: 1.3px; }
.shape[data-motion="dancing"] { --ink: #6b2540; --line: 1.1px; }
.shape[data-motion="cycling"] { --ink: #26303d; --line: 2.6px; stroke-linecap: butt; }
.shape[data-motion="waiting"] { --ink: #b1481c; --line: 3.4px; }
.shape[data-motion="wading"] { --ink: #2f6f7c; --line: 1.6px; }
.shape[data-motion="walking"] { --ink: #39332e; --line: 1px; fill: #5c554d; }
