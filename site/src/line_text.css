.guide {
  flex: none;
  align-self: stretch;
  width: 9px;
  margin-left: 11px;
  border-left: 2px solid color-mix(in srgb, var(--level) 25%, transparent);
}

.marker {
  flex: none;
  min-width: 24px;
  margin-block: 5px;
  padding: 0 5px;
  border-radius: 6px;
  background: color-mix(in srgb, var(--level) 12%, transparent);
  color: var(--level);
  font-weight: 600;
  text-align: center;
}

.words { min-width: 0; padding-block: 5px; white-space: pre-wrap }
.top { font-weight: 700 }

.kept, .made {
  flex: none;
  margin: 7px 0 0 2px;
  padding: 0 7px;
  border: 1px solid var(--border);
  border-radius: 9px;
  color: var(--muted-foreground);
  font-size: 11px;
  line-height: 16px;
}

.made { border-color: var(--primary); color: var(--primary-text) }

@media (max-width: 700px) {
  .guide { width: 2px; margin-left: 6px }
}
