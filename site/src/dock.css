.dock { container-type: inline-size; flex: none; padding: 10px 12px 8px; border-top: 1px solid var(--border) }

.reason { margin: 0 4px 6px; color: var(--muted-foreground); font-size: 13px }
.reason b { color: var(--foreground) }

.tools { display: grid; grid-template-columns: repeat(10, auto); gap: 2px }
.tools button { flex-direction: column; justify-content: flex-start; gap: 3px; height: auto; padding: 7px 0; font-size: 11.5px; white-space: normal; overflow-wrap: normal }
.tools button[aria-pressed="true"] { background: var(--chosen-wash); color: var(--primary-text) }

.offer {
  display: flex;
  flex: none;
  flex-wrap: wrap;
  align-items: center;
  gap: 6px;
  padding: 10px 16px;
  border-top: 1px solid var(--primary);
  background: var(--chosen-wash);
}

.offer p { margin: 0 auto 0 0; font-weight: 600 }

.offered { width: 100%; max-height: min(170px, 22dvh); margin: 0; padding: 0; overflow: auto; list-style: none }
.offered li { margin: 0 }
.offered label { display: flex; flex-wrap: wrap; align-items: center; gap: 0 8px; min-height: 26px; padding-inline: 3px; font-weight: 400 }
.offered small { flex: none }
.effect { margin-left: auto }
.written { flex: 1; min-width: 9em; overflow: hidden; text-overflow: ellipsis; white-space: nowrap }

/* The outline's column is at its narrowest on a phone, and just before the columns stack. */
@container (width < 580px) {
  .tools { grid-template-columns: repeat(5, auto) }
}

@media (max-width: 700px) {
  .offer p { width: 100% }
}
