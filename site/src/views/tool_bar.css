.tool-bar {
  display: flex;
  flex: none;
  flex-wrap: wrap;
  align-items: center;
  gap: 4px;
  min-height: 46px;
  padding: 6px 20px;
  border-top: 1px solid var(--border);
  background: var(--margin-paper);
  font-size: 0.85rem;
  white-space: nowrap;
}

.tool-bar > :first-child { margin-right: 6px }
.picked { background: var(--upper-wash); white-space: normal }
.picked > :first-child { flex: 1 }
.hint { flex: 1 1 7rem; font-size: 0.78rem; line-height: 1.2; text-align: right; white-space: normal }
button { flex: none }
button[aria-pressed="true"] { background: var(--paper); box-shadow: inset 0 0 0 2px var(--primary) }
.adding { flex: none; margin: 0 0 0 10px; font-size: inherit }
