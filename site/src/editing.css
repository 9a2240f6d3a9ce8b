.editing {
  --code-min-height: 40dvh;
  --code-max-height: calc(100dvh - 280px);
  width: min(860px, 100vw - 24px);
  max-width: none;
}

p { color: var(--muted-foreground) }
footer { margin-top: 16px }
