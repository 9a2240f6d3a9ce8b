.dock { flex: none; padding: 10px 12px 8px; border-top: 1px solid var(--border) }

.reason { margin: 0 4px 6px; color: var(--muted-foreground); font-size: 13px }
.reason b { color: var(--foreground) }

.tools { display: grid; grid-template-columns: repeat(9, auto); gap: 2px }
.tools button { flex-direction: column; gap: 3px; height: auto; padding: 7px 0; font-size: 11.5px }
.tools button[aria-pressed="true"] { background: var(--chosen-wash); color: var(--primary-text) }

.offer {
  display: flex;
  flex: none;
  flex-wrap: wrap;
  align-items: center;
  gap: 6px;
  padding: 10px 16px;
  border-top: 1px solid var(--primary);
  background: var(--chosen-wash);
}

.offer p { margin: 0 auto 0 0; font-weight: 600 }

.offered { width: 100%; max-height: min(170px, 22dvh); margin: 0; padding: 0; overflow: auto; list-style: none }
.offered li { margin: 0 }
.offered label { display: flex; align-items: center; gap: 8px; min-height: 26px; padding-inline: 3px; font-weight: 400 }
.offered small { flex: none }
.written { flex: 1; min-width: 0; overflow: hidden; text-overflow: ellipsis; white-space: nowrap }

@media (max-width: 700px) {
  .tools { grid-template-columns: repeat(5, 1fr) }
  .offer p { width: 100% }
}
