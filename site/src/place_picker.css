.place-picker { display: grid; grid-template-columns: minmax(0, 1fr) auto; gap: .25rem .75rem; align-items: end }
.place-picker > small { grid-column: 1 / -1; overflow-wrap: anywhere }
