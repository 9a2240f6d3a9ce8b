.length { display: flex; align-items: baseline; gap: 6px }
.length strong { font-size: 30px; line-height: 1; letter-spacing: -0.02em }
small { color: var(--muted-foreground); font-size: 12px; font-weight: 400 }
.length small, .distance small { margin-left: auto }

.thumbnails { display: grid; grid-template-columns: repeat(auto-fill, 47px); align-items: center; gap: 5px }
.thumbnail { display: block; padding: 5px 3px; border: 1.5px solid var(--muted-foreground); border-radius: 7px }
.thumbnail:hover { border-color: var(--primary) }
.thumbnail svg { display: block; width: 100%; height: auto }
rect { fill: color-mix(in srgb, var(--foreground) 22%, transparent) }
rect.heading { fill: var(--primary) }
rect.essential { fill: #f0a000 }

.hint { margin: 0; color: var(--muted-foreground); font-size: 13px }

.fact { --tone: var(--essential); display: grid; grid-template-columns: minmax(0, 1fr); gap: 4px; width: 100%; padding: 7px 8px; border-radius: 8px }
.fact:hover { background: var(--desk) }
.is-first { --tone: var(--primary-text) }

.fact-words { overflow: hidden; text-overflow: ellipsis; white-space: nowrap }
.fact-words :global(svg) { display: inline; margin-right: 6px; color: var(--essential); fill: #ffc24d; vertical-align: -2px }

.track { height: 5px; border-radius: 3px; background: var(--muted) }
.track span { display: block; min-width: 5px; height: 100%; border-radius: 3px; background: var(--tone); transition: width 250ms }
.distance { display: flex; align-items: baseline; color: var(--tone); font-size: 13px }

.suggestions { display: flex; flex-wrap: wrap; gap: 6px; margin-top: 10px }
.suggestions button { border-radius: 99px; background: var(--essential-wash) }
