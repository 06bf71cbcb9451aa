svg {
  display: block;
  width: 100%;
  height: 100%;
  overflow: visible;
  user-select: none;
  -webkit-tap-highlight-color: transparent;
  touch-action: manipulation;
}

.camera { transition: transform 0.8s ease-in-out; }
.rooms { transition: opacity 0.6s; }
.rooms.faded { opacity: 0; pointer-events: none; }

.corridor line { transition: stroke 0.35s; }
.corridor .border { stroke: var(--floor-shade); stroke-width: 15; }
.corridor .pile { stroke: var(--floor-carpet); stroke-width: 10; }
.corridor.near .border { stroke: #d8a93c; }
.corridor.near .pile { stroke: var(--carpet); }

.plaque {
  fill: var(--paper);
  stroke: var(--floor-shade);
  stroke-width: 2;
  filter: drop-shadow(0 2px 0 rgb(60 40 20 / 0.25));
  transition: fill 0.25s, stroke 0.25s;
}

.room text {
  font: 700 23px var(--font-word);
  letter-spacing: 1.5px;
  text-anchor: middle;
  fill: #5c5360;
  transition: fill 0.25s;
}

.target { fill: transparent; }
.room.reachable, .room.manned { cursor: pointer; }
.room.reachable .plaque { fill: var(--usher-pale); stroke: var(--usher); stroke-width: 2.5; }
.room.reachable text { fill: var(--ink); }
.room.open .plaque { fill: var(--exit); stroke: #075530; filter: drop-shadow(0 0 7px #22d07c); }
.room.open text { fill: #fff; }
.room.speaker .plaque { fill: var(--ink); stroke: #d8a93c; }
.room.speaker text { fill: var(--brass); }

.room.speaker.reachable .plaque {
  stroke: var(--usher-bright);
  animation: beckon 0.7s 6 alternate;
}

.room.manned .plaque { fill: var(--usher); stroke: var(--usher); }
.room.manned text { fill: #fff; }

.hint-ring {
  fill: #ffe28a;
  stroke: #c8920a;
  stroke-width: 3;
  animation: beckon 0.7s 6 alternate;
}

@keyframes beckon { to { stroke-width: 9; } }

@media (max-width: 52rem) {
  svg { height: auto; max-height: 75dvh; }
}
