.drawing { display: block; width: 100%; --state: var(--muted-foreground) }
svg { overflow: visible }

line { stroke: var(--state); stroke-width: 4; stroke-linecap: round; transition: stroke 0.25s }
line.stripe { stroke-linecap: butt }

.change { fill: var(--foreground); stroke: var(--paper); stroke-width: 1.5; transform: scale(var(--mark-scale, 1)) }
[data-change="possible"] .change { fill: var(--paper); stroke: var(--foreground); scale: 0.8 }

.shade { fill: var(--upper-wash) }
.shade[data-side="1"] { fill: var(--lower-wash) }
