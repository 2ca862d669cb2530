.raised { transform: rotate(-58deg); animation: raise 0.5s ease-out }
.howling .tail { transform-origin: 7px -4px; animation: wag 0.4s ease-in-out infinite alternate }
.sounding .horns { transform-origin: 0 -31px; animation: blare 0.2s infinite alternate }

@keyframes raise { from { transform: rotate(-5deg) } }
@keyframes wag { to { transform: rotate(-16deg) } }
@keyframes blare { to { transform: scale(1.15) } }

@media (prefers-reduced-motion: reduce) {
  .raised, .howling .tail, .sounding .horns { animation: none }
}
