.facts { display: grid; grid-template-columns: 1fr; gap: .4rem }
.facts > div { display: grid; grid-template-columns: 9rem 1fr; gap: .5rem }
dt { color: var(--muted-foreground) }
dd { margin: 0; font-weight: 500; overflow-wrap: anywhere }
