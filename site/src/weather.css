.weather, .weather * { position: absolute; inset: 0; pointer-events: none }

.aurora { bottom: 80%; transition: opacity 1.5s; mask-image: linear-gradient(black 55%, transparent) }

/* Each curtain is a patch of upright rays, which fades at its edges. */
.aurora i {
  --color: #5cffb8;
  inset: -25% 42% 12% -8%;
  background:
    repeating-linear-gradient(96deg, transparent 0 3px, var(--color) 9px, transparent 17px 21px),
    repeating-linear-gradient(94deg, transparent 0, var(--color) 24px, transparent 53px);
  mask-image: radial-gradient(closest-side at 50% 60%, black 15%, transparent);
  opacity: 0.85;
  animation: sway 7s ease-in-out infinite alternate;
}

.aurora i:nth-child(2) { --color: #63f2ff; inset: -35% -8% 15% 48%; animation-duration: 9s; animation-direction: alternate-reverse }
.aurora i:nth-child(3) { --color: #ff7ad9; inset: -55% 20% 45% 22%; animation-duration: 11s }

.snowfall { top: auto; width: 100%; fill: white; opacity: 0.75; animation: fall 34s linear infinite }

@keyframes sway { from { transform: translateX(-5%) skewY(-4deg) } to { transform: translateX(6%) skewY(3deg) } }
@keyframes fall { to { transform: translateY(50%) } }

@media (prefers-reduced-motion: reduce) {
  .aurora i { animation: none }
  .snowfall { display: none }
}
