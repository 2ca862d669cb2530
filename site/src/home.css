.glow { opacity: 0; transition: opacity 0.5s }
[data-pose=howling] .glow { opacity: 0.25 }

text { font-size: 13px; font-weight: 600; text-anchor: middle; fill: #272c52 }
.figure { fill: white }
.plate { fill: white; opacity: 0.88 }
.need { fill: #3b4374 }
.shy .need { fill: #8a2f86 }
.short .need { fill: #b4470f }

/* A name is left out where it could cover a neighbor's number, or push its own off the picture. */
.number { transform: translateX(var(--beside-name)) }
.cramped .name { display: none }
.cramped .number { transform: none }

/* The whole picture is small on a phone, so the tags take up more of it. */
@media (max-width: 600px) {
  .sized { transform: translateY(-9px) scale(1.5) }
  .snug .name { display: none }
  .snug .number { transform: none }
}
