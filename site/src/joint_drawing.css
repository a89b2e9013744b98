.joint { display: grid; gap: .25rem; width: 100%; max-width: 36rem; margin: 0 auto; print-color-adjust: exact }
.names { display: grid; grid-template-columns: 1fr 1fr; gap: 21%; text-align: center; overflow-wrap: anywhere }
figcaption { font-size: .75rem; color: var(--muted-foreground); text-align: center }

svg { width: 100%; height: auto }
text { fill: var(--foreground); font-size: 13px; text-anchor: middle }
.caption { fill: var(--muted-foreground); font-size: 12px }
.deck { fill: var(--plywood) }
.roadbed { fill: var(--tie) }
.rail { fill: var(--rail) }
.ties { stroke: var(--tie); stroke-width: 26; stroke-dasharray: 4 6 }
.rails { stroke: var(--rail); stroke-width: 2.5 }

.gap path { fill: none; stroke: var(--signal); stroke-width: 1.5; stroke-dasharray: 3 2 }
.gap rect { fill: var(--signal) }
.gap text { fill: var(--background); font-weight: 600 }

/* The drawing shrinks on a phone, so its lettering grows to stay legible. */
@media (max-width: 30rem) {
  text, .caption { font-size: 16px }
  .gap text { font-size: 15px }
}
