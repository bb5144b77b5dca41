.suggestion { display: flex; align-items: center; justify-content: space-between; gap: 12px; padding: 10px }
.suggestion p { margin: 0 }
.suggestion button { flex: none }

/* Beside a wide fork, a swap may name hundreds of branches. */
.pair { max-height: 12lh; overflow: auto; line-height: 1.7 }
mark { display: inline-block; margin: 1px 0; padding: 0 6px; border-radius: 5px; color: inherit }
mark.upper { background: var(--upper-wash) }
mark.lower { background: var(--lower-wash) }

.suggestion .saving { margin-top: 4px; color: var(--primary-text); font-weight: 600 }
.effects { color: var(--muted-foreground); font-size: 0.85rem }
