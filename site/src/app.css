.app { display: flex; flex-direction: column; min-height: 100dvh }

.bar { display: flex; align-items: center; gap: 4px; height: 56px; padding: 0 20px; flex: none }
.logo { display: flex; align-items: center; gap: 8px; margin-right: auto; font-weight: 700; white-space: nowrap }
.logo :global(svg) { box-sizing: content-box; padding: 6px; border-radius: 8px; background: var(--primary); color: var(--primary-foreground) }

.workspace { display: grid; grid-template-columns: minmax(0, 1fr) 290px auto; gap: 16px; height: calc(100dvh - 56px); padding: 0 20px 20px }

.work {
  display: flex;
  flex-direction: column;
  min-width: 0;
  min-height: 0;
  overflow: hidden;
  background: var(--paper);
  border: 1px solid var(--border);
  border-radius: 12px;
}

.report { display: flex; flex-direction: column; gap: 12px; min-height: 0; overflow: auto }
