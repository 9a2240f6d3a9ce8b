.start {
  display: grid;
  grid-template-columns: 1fr 1fr;
  gap: 28px 32px;
  width: min(1060px, 100%);
  margin: auto;
  padding: 8px 20px 48px;
}

header, .promises { grid-column: 1 / -1 }
h1 { font-size: clamp(28px, 4.4vw, 46px); line-height: 1.1; letter-spacing: -0.025em }
header p { max-width: 44em; margin-top: 12px; color: var(--muted-foreground); font-size: 17px }

form, .glimpse { min-width: 0; max-width: none }
label, h2 { margin: 0; font-size: 14px; font-weight: 600; line-height: 20px }
label, .glimpse { display: grid; gap: 8px; align-content: start }

textarea, .sheet { height: 320px; max-height: none; padding: 14px 18px; border-radius: 12px; font-size: 15px }
textarea { background: var(--paper); font-weight: 400; line-height: 28px; resize: none }
textarea::placeholder { font-style: italic }
.sheet { overflow: hidden }

.promises { display: grid; grid-template-columns: repeat(auto-fit, minmax(220px, 1fr)); gap: 16px; padding: 20px 0 0; border-top: 1px solid var(--border) }
.promises li { display: grid; grid-template-columns: auto 1fr; align-content: start; gap: 2px 10px; margin: 0; color: var(--muted-foreground); font-size: 13px }
.promises b { color: var(--foreground); font-size: 14px }
.promises :global(svg) { grid-row: span 2; width: 20px; height: 20px; color: var(--primary-text) }

@media (max-width: 760px) {
  .start { grid-template-columns: 1fr }
}
