.preview { display: flex; flex-direction: column; align-items: center; gap: 10px; min-height: 0 }

/* The phone is measured in ems, so one font size scales all of it to fit the window. */
.phone {
  padding: 1.5em 0.5em 1em;
  border-radius: 2.2em;
  background: light-dark(#23231f, #3a3a35);
  box-shadow: 0 12px 28px -10px #0006;
  font-family: Arial, "Apple SD Gothic Neo", "Malgun Gothic", sans-serif;
  font-size: clamp(10px, min((100dvh - 126px) / (var(--rows) * 1.5 + 2.5), 3.2vw), 16px);
}

.glass {
  box-sizing: content-box;
  height: calc(var(--rows) * 1.5em);
  padding-inline: 1em;
  overflow: hidden auto;
  border-radius: 0.7em;
  background: var(--paper);
  scrollbar-width: none;
}

.screen { position: relative; height: calc(var(--rows) * 1.5em) }

/* The end of a screen is ruled and numbered in the margin, where it covers no words. */
.screen::after {
  content: attr(data-number);
  position: absolute;
  inset: auto -1.5em 0;
  padding-right: 0.3em;
  border-bottom: 1px dashed var(--muted-foreground);
  color: var(--muted-foreground);
  font-size: 0.667em;
  text-align: right;
  pointer-events: none;
}

.phone-row { display: flex; height: 1.5em; line-height: 1.5em; white-space: pre }
.label { flex: none; color: var(--primary-text) }
.heading { font-weight: 700 }

.essential { --wash: var(--essential-wash) }
.selected { --wash: var(--chosen-wash) }
.essential, .selected { background: var(--wash); box-shadow: 1em 0 var(--wash), -1em 0 var(--wash) }

.more { flex: none; align-self: center; width: auto; min-height: 0; margin-left: auto; padding: 0 0.6em; border-radius: 1em; background: var(--muted); color: var(--muted-foreground); font-size: 0.8em; font-weight: 600; line-height: 1.55 }
.rest { align-items: center; justify-content: center; gap: 0; width: 100%; min-height: 0; padding: 0; border-radius: 0.5em; background: var(--muted); font-size: inherit }
.more:hover, .rest:hover { background: var(--primary); color: var(--primary-foreground) }
