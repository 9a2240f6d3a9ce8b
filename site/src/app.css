.app { display: flex; flex-direction: column; min-height: 100dvh }

.bar { display: flex; align-items: center; gap: 4px; height: 56px; padding: 0 20px; flex: none }
.logo { display: flex; align-items: center; gap: 8px; margin-right: auto; font-weight: 700; white-space: nowrap }
.logo :global(svg) { box-sizing: content-box; padding: 6px; border-radius: 8px; background: var(--primary); color: var(--primary-foreground) }

@media (max-width: 700px) {
  .bar { gap: 0; padding-inline: 10px }
}
