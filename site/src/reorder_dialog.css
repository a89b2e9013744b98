.order-row { display: grid; min-width: 0 }
.order-row .misfit { color: var(--stop) }
