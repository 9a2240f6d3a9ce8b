.copying { display: flex; flex: 1; flex-direction: column; gap: 12px; min-height: 0; padding: 16px }

.schemes { display: grid; grid-template-columns: repeat(3, 1fr); gap: 8px }
.scheme { display: grid; place-content: start; gap: 2px; padding: 9px 12px; border: 1px solid var(--border); border-radius: 10px }
.scheme span, small { color: var(--muted-foreground) }
.scheme[aria-pressed="true"] { border-color: var(--primary); background: var(--chosen-wash) }

textarea { flex: 1; min-height: 0; max-height: none; padding: 12px 14px; border-style: solid; border-color: var(--border); background: var(--desk); color: var(--foreground); line-height: 1.65; resize: none; field-sizing: fixed }

.caution { display: flex; align-items: center; gap: 8px; margin: 0; color: var(--problem) }
