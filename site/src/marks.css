.toggle { display: grid; flex: none; place-items: center; width: 22px; height: 32px; padding: 0; color: var(--muted-foreground) }
button.toggle:hover { color: var(--foreground) }

.fold :global(svg) { transition: rotate 120ms }
.fold[aria-pressed="true"] :global(svg) { rotate: -90deg }

.star { width: 28px }
.star[aria-pressed="true"] :global(svg) { color: var(--essential); fill: #ffc24d }

.cut { display: flex; align-items: center; gap: 6px; margin: 0; padding: 4px 0; color: var(--primary-text); font-size: 12px }
.cut::after { content: ""; flex: 1; min-width: 24px; border-top: 1.5px dashed }
.cut.idle { color: var(--muted-foreground) }

.fold-buttons { display: flex; margin-left: auto }
