.track-plan { display: block; width: 100%; height: 2.75rem; background: var(--plywood); fill: none }
.ties { stroke: var(--tie); stroke-width: 6; stroke-dasharray: 1.5 2.5 }
.rails { stroke: var(--rail); stroke-width: 1.6 }
