.score > :global(b) { font-variant-numeric: tabular-nums }
.untested > :global(b) { color: var(--muted-foreground); font-weight: 400 }
.tested { --fill: light-dark(#23786c, #3aa392); --rest: #ee9482 }
