@import "stet/look";

/* Blue ink on warm paper. Each view's own rules are in the sheet beside it. */
@palette { color: #2f4b9e; gray: warm }

:root {
  --font-heading: "Iowan Old Style", "Palatino Linotype", Palatino, Charter, Georgia, serif;
  --font-code: ui-monospace, "SF Mono", "Cascadia Code", Menlo, Consolas, "DejaVu Sans Mono", monospace;
  --desk: light-dark(#f6f2e9, #161513);
  --paper: light-dark(#fffefb, #1e1d1a);
  --rule: light-dark(#e3dccb, #38352e);
  --margin-rule: light-dark(#e9b3a8, #6b3d36);
  --highlighter: light-dark(#ffe76a, #8a7413);
  --added: light-dark(#176f37, #6fd08c);
  --removed: light-dark(#b3261e, #ff9188);
  --moved: light-dark(#6b3fb5, #c2a5ff);
  --question: light-dark(#1f5fb8, #8ab8ff);
  --nitpick: light-dark(#855c00, #e6bd5c);
}

html, body { background: var(--desk) }

h1, h2, h3, p, details { margin: 0 }
h2 { font-family: var(--font-heading) }

code, pre { font-family: var(--font-code) }

/* Each kind of comment has its own ink, wherever it shows. */
[data-tone=question] { --ink: var(--question) }
[data-tone=nitpick] { --ink: var(--nitpick) }
[data-tone=blocking] { --ink: var(--removed) }
[data-tone].resolved { --ink: var(--muted-foreground) }
