.finding { display: flex; align-items: center; gap: 8px; width: 100%; padding: 6px 8px; border-radius: 8px }
.finding:hover { background: var(--problem-wash) }
.finding :global(svg) { flex: none; color: var(--problem) }
.finding small { margin-left: auto; color: var(--muted-foreground); white-space: nowrap }

.clear { display: flex; align-items: center; gap: 8px; margin: 0; color: var(--primary-text) }
