.trunk { fill: none; stroke: #5b3d28; stroke-width: 13; stroke-linecap: round; }
.boughs { stroke-width: 7; }
.twigs { stroke-width: 3.5; }
.crown { fill: var(--crown); }
.blossom { stroke: var(--blossom); stroke-width: 13; stroke-linecap: round; }
.flake { fill: var(--flake); animation: drift linear infinite; }

@keyframes drift {
  33% { translate: -14px 70px; }
  66% { translate: -6px 140px; }
  100% { translate: -24px 212px; }
}
