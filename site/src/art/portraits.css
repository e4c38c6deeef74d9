.line { fill: none; stroke: #33201a; stroke-width: 2.4; stroke-linecap: round; }
.faint { opacity: 0.35; }
.shade { fill: #000; opacity: 0.14; }
.spectacles { fill: none; stroke: var(--dark-brass); stroke-width: 2; }
.freckles { stroke: #b9713f; stroke-width: 2.4; stroke-linecap: round; }

.cheeks { fill: #e0564f; opacity: 0.16; transition: opacity 0.8s; }
[data-mood="caught_out"] .cheeks { opacity: 0.42; }

.eyes {
  fill: #26170f;
  transform-origin: 100px 93px;
  transition: translate 0.4s;
  animation: blink 5s infinite;
}

[data-mood="caught_out"] .eyes { translate: -2px 2px; }

@keyframes blink {
  0%, 95%, 100% { scale: 1 1; }
  97% { scale: 1 0.1; }
}

.cameo {
  flex: none;
  width: 3.25rem;
  height: 3.25rem;
  border: 2px solid var(--brass);
  border-radius: 50%;
  background: #cfd9c4;
}
