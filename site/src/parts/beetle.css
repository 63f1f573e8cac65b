.beetle {
  --chitin: light-dark(#33302a, #d8d3c6);
  flex: none;
  width: var(--beetle-size, 1.75rem);
  height: var(--beetle-size, 1.75rem);
}

.legs { fill: none; stroke: var(--chitin); stroke-width: 1.8; stroke-linecap: round; stroke-linejoin: round }
.head { fill: var(--chitin) }

.loose { --chitin: var(--input) }
.loose :is(.head, .wings) { fill: none; stroke: var(--chitin); stroke-width: 1.6 }
.loose .wings { stroke-dasharray: 3 3 }
