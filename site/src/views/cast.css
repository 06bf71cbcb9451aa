.standing { transition: transform 0.45s ease-in-out; }
.standing.in-waiting { cursor: pointer; }
.standing.in-hauling { transition: transform 1.6s ease-in-out; }
#speaker.in-fled { transition: transform 2.2s ease-in; }

.hop { animation: hop 0.45s ease-in-out; }
.pose { transform-origin: 0 -8px; transition: rotate 0.35s; }
.in-seizing .pose { rotate: 14deg; }
.in-hauling .pose { rotate: -52deg; }

.in-seizing :global(.speaker-figure .leg), .in-hauling :global(.leg), #speaker.in-fled :global(.leg) {
  transform-origin: 0 -13px;
  animation: kick 0.14s 20 var(--stride, alternate);
}

.standing :global(.leg.right) { --stride: alternate-reverse; }

.chamber { animation: appear 0.8s 0.3s backwards; }
.ghost-usher { opacity: 0.5; pointer-events: none; }
.spotlight { fill: var(--usher-bright); opacity: 0.5; filter: blur(3px); pointer-events: none; }

@keyframes appear { from { opacity: 0; } }
@keyframes hop { 25%, 75% { translate: 0 -7px; } 50% { translate: 0 0; } }
@keyframes kick { from { rotate: -28deg; } to { rotate: 28deg; } }
