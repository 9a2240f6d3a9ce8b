.tree { flex: 1; min-height: 0; overflow: auto; padding-block: 8px; outline: none }

.line { padding-right: 8px; cursor: default }
.line:hover { background: color-mix(in srgb, var(--desk) 60%, transparent) }
.line[aria-selected="true"] { background: var(--chosen-wash); box-shadow: inset 3px 0 var(--primary) }

.line-number { flex: none; width: 36px; padding-block: 5px; color: var(--muted-foreground); font-size: 11px; text-align: right }

.peer { outline: 1.5px dashed var(--primary); outline-offset: -3px; border-radius: 8px }
.essential { background: var(--essential-wash) }

.marks { display: flex; flex: none; align-items: center; gap: 2px; margin-left: auto }
.pin { color: var(--primary-text); line-height: 0 }

.tucked { flex: none; margin-top: 7px; padding: 0 7px; border-radius: 9px; background: var(--muted); font-size: 12px; line-height: 18px }

/* A column of empty stars would be noise, so each waits for its row to be pointed at. */
.line:not(:hover, .essential, [aria-selected="true"]) :global(.star) { opacity: 0 }

.tree :global(.cut) { padding-inline: 20px 12px }

.gap { padding-left: 70px }
.gap p { margin: 3px 0; padding: 2px 10px; border: 1px dashed var(--problem); border-radius: 8px; background: var(--problem-wash); font-size: 13px }
.gap b { color: var(--problem) }
.gap button { margin-left: 8px; font-size: inherit; font-weight: 600 }
