.arrange { flex: 1; min-height: 0; overflow: auto; padding: 14px 16px; outline: none }
.crumb { display: flex; align-items: center; gap: 10px; min-height: 28px; margin: 0 0 10px; color: var(--muted-foreground) }
.crumb b { color: var(--foreground) }

.section-card { display: flex; flex: 1; flex-wrap: wrap; align-items: center; gap: 0 6px; min-width: 0 }
.section-card :global(.cut) { width: 100% }
.summary { display: grid; flex: 1; grid-template-columns: minmax(0, 1fr); gap: 2px }
.title { overflow: hidden; font-weight: 600; text-overflow: ellipsis; white-space: nowrap }
.title b { color: var(--primary-text) }

.size { display: flex; align-items: center; gap: 8px; color: var(--muted-foreground) }
.meter { flex: none; min-width: 5px; height: 5px; border-radius: 3px; background: var(--primary); transition: width 250ms }
.essential .meter { background: var(--essential) }
