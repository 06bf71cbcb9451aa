g { stroke-linecap: round; stroke-linejoin: round; }

.robe, .coat, .skin, .linen, .gold, .wood, .leather, .wig { stroke: var(--ink); stroke-width: 1; }
.robe, .pupil { fill: var(--ink); }
.coat { fill: var(--usher); }
.skin { fill: #f8cfae; }
.dark-skin { fill: #bd8258; }
.cheek { fill: #ee8f86; opacity: 0.75; }
.linen, .wig { fill: #fff; }
.gold { fill: var(--brass); }
.wood { fill: #7c4a24; }
.leather { fill: #1f7a58; }
.panelling { fill: #cfe3d3; stroke: #7c4a24; stroke-width: 4; }
.mullions { stroke: #7c4a24; stroke-width: 1.2; opacity: 0.55; }
.runner { fill: var(--carpet); stroke: #d8a93c; stroke-width: 1.5; }

.motto {
  font: 700 9px var(--font-heading);
  letter-spacing: 2px;
  text-anchor: middle;
  fill: var(--brass);
}

.sweat { fill: #58b4f0; }

.leg, .arm, .sleeve, .staff, .line, .braid, .buttons { fill: none; }
.leg { stroke: var(--ink); stroke-width: 4; }
.arm { stroke: var(--ink); stroke-width: 6; transition: rotate 0.3s; }
.sleeve { stroke: var(--usher); stroke-width: 5; }
.staff { stroke: #5d3a1a; stroke-width: 2.5; }
.line { stroke: var(--ink); stroke-width: 1.2; }
.braid { stroke: var(--brass); stroke-width: 1.8; }
.buttons { stroke: var(--brass); stroke-width: 2.4; stroke-dasharray: 0 6; }

.arm.left { transform-origin: -11px -30px; }
.arm.right { transform-origin: 11px -30px; }
.frantic .arm.left { rotate: 85deg; }
.frantic .arm.right { rotate: -85deg; }
.frantic { animation: tremble 0.16s linear 12 alternate; }

@keyframes tremble { from { translate: -0.7px 0; } to { translate: 0.7px 0; } }

.exit-sign { animation: stamp 0.25s ease-out; }
.disc { fill: var(--carpet); stroke: #fff; stroke-width: 1.5; }
.is-open .disc { fill: #11a05c; }
.arrow { fill: none; stroke: #fff; stroke-width: 2.2; }

@keyframes stamp { from { scale: 1.7; opacity: 0; } }
