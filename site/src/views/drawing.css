.drawing { display: block; width: 100%; --state: var(--muted-foreground) }
svg { overflow: visible }

line { stroke: var(--state); stroke-width: 4; stroke-linecap: round; transition: stroke 0.25s }
line.stripe { stroke-linecap: butt }

.change { fill: var(--foreground); stroke: var(--paper); stroke-width: 1.5 }
[data-change="possible"] .change { fill: var(--paper); stroke: var(--foreground); scale: 0.8 }

.node [data-state], .node circle { fill: var(--state); transition: fill 0.25s }
.node { scale: 0.85 }
.node.tip { scale: 0.7 }
.node.ambiguous:not(.tip) { scale: 1.15 }
.node.ambiguous:not(.tip) circle { stroke: var(--foreground); stroke-width: 2; paint-order: stroke }
.node circle.unknown { fill: var(--paper); stroke: var(--muted-foreground); stroke-width: 2; stroke-dasharray: 3.5 2 }

.shade { fill: var(--upper-wash) }
.shade + .shade { fill: var(--lower-wash) }
