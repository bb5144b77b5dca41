.node { outline: none; cursor: pointer }

.pie { scale: 0.85; transform: scale(var(--mark-scale, 1)) }
.pie > * { fill: var(--state); transition: fill 0.25s }
.tip .pie { scale: 0.7 }
.ambiguous:not(.tip) .pie { scale: 1.15 }
.ambiguous:not(.tip) .pie circle { stroke: var(--foreground); stroke-width: 2; paint-order: stroke }
.pie .unknown { fill: var(--paper); stroke: var(--muted-foreground); stroke-width: 2; stroke-dasharray: 3.5 2 }

.halo { fill: transparent; stroke-width: 2 }
.partner .halo { stroke: var(--primary-text); stroke-width: 1; stroke-dasharray: 3 3 }
.node:is(:hover, :focus) .halo { stroke: var(--primary-text); stroke-width: 2; stroke-dasharray: none }

.branch-link { display: inline; min-height: 0; padding: 0; background: none; font: inherit; text-align: left; white-space: normal }
.branch-link:hover { text-decoration: underline }
