.lock-mark { display: inline-flex; align-items: center; gap: .3em; color: var(--primary-text); font-weight: 600; overflow-wrap: anywhere }
.lock-mark :global(svg) { flex: none; width: 1em; height: 1em }
