.toggle { display: grid; flex: none; place-items: center; width: 22px; height: 32px; padding: 0; color: var(--muted-foreground) }
button.toggle:hover { color: var(--foreground) }

.fold :global(svg) { transition: rotate 120ms }
.fold[aria-pressed="true"] :global(svg) { rotate: -90deg }

.star { width: 28px }
.star[aria-pressed="true"] :global(svg) { color: var(--essential); fill: #ffc24d }

.fold-buttons { display: flex; margin-left: auto }
