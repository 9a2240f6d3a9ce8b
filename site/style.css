@import "stet/look";

@palette { color: #0f6b63; gray: warm }

:root {
  --font-sans: -apple-system, "Segoe UI", Roboto, Arial, "Apple SD Gothic Neo", "Malgun Gothic", sans-serif;
  --desk: light-dark(#f4f1ea, #151513);
  --paper: light-dark(#fffefb, #1f1f1c);
  --essential: light-dark(#a35f00, #ffc24d);
  --essential-wash: light-dark(#fff1cc, #453513);
  --problem: light-dark(#b3341f, #ff9c88);
  --problem-wash: light-dark(#fdece7, #3d221d);
  --chosen-wash: light-dark(#dff1ed, #173a36);
}

body { background: var(--desk); word-break: keep-all; overflow-wrap: anywhere }

/* Each level has a color, which its markers and its guide share. */
[data-level="0"], [data-level="4"] { --level: light-dark(#0f6b63, #62d0c3) }
[data-level="1"], [data-level="5"] { --level: light-dark(#3558b8, #9db6ff) }
[data-level="2"], [data-level="6"] { --level: light-dark(#8a3fa6, #dda6f2) }
[data-level="3"], [data-level="7"] { --level: light-dark(#a8431f, #f5a989) }

.line { display: flex; align-items: flex-start; gap: 6px; line-height: 22px }

.sheet {
  background: var(--paper);
  border: 1px solid var(--border);
  border-radius: 12px;
}

/* These are the cards in the column between the outline and the phone. */
.panel { padding: 14px 16px; background: var(--paper); border: 1px solid var(--border); border-radius: 12px }
.panel h2 { margin: 0 0 8px; font-size: 14px; font-weight: 700 }
.panel ul { margin: 0 -8px; padding: 0; list-style: none }
.panel li { margin: 0 }
