.workspace { display: grid; grid-template-columns: minmax(0, 1fr) 290px auto; gap: 16px; height: calc(100dvh - 56px); padding: 0 20px 20px }

.work {
  display: flex;
  flex-direction: column;
  min-width: 0;
  min-height: 0;
  overflow: hidden;
  background: var(--paper);
  border: 1px solid var(--border);
  border-radius: 12px;
}

.report { display: flex; flex-direction: column; gap: 12px; min-height: 0; overflow: auto }

header { display: flex; flex: none; flex-wrap: wrap; align-items: center; gap: 0 8px; padding: 0 8px 0 16px; border-bottom: 1px solid var(--border) }
header :global([role="tablist"]) { margin: 0; border: 0; box-shadow: none }
header :global([role="tab"]) { min-height: 44px }

.stage { display: flex; flex: 1; flex-direction: column; min-height: 0; margin: 0; padding: 0 }

/* On a narrower window the work has the whole width, and the rest goes below it. */
@media (max-width: 1120px) {
  .workspace { grid-template-columns: minmax(0, 1fr) auto; height: auto }
  .work { grid-column: 1 / -1; height: calc(100dvh - 130px); min-height: 420px }
}

@media (max-width: 700px) {
  .workspace { grid-template-columns: minmax(0, 1fr); padding-inline: 10px }
  header { padding-left: 12px }
}
