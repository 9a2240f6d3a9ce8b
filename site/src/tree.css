.tree { flex: 1; min-height: 0; overflow: auto; padding-block: 8px; outline: none }

.line { padding-right: 8px; cursor: default }
.line:hover { background: color-mix(in srgb, var(--desk) 60%, transparent) }
.line[aria-selected="true"] { background: var(--chosen-wash); box-shadow: inset 3px 0 var(--primary) }

.line-number { flex: none; width: 36px; padding-block: 5px; color: var(--muted-foreground); font-size: 11px; text-align: right }

.peer { outline: 1.5px dashed var(--primary); outline-offset: -3px; border-radius: 8px }
.pin { flex: none; margin-left: auto; padding-top: 8px; color: var(--primary-text); line-height: 0 }

.gap { padding-left: 42px }
.gap p { margin: 3px 0; padding: 2px 10px; border: 1px dashed var(--problem); border-radius: 8px; background: var(--problem-wash); font-size: 13px }
.gap b { color: var(--problem) }
