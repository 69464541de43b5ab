.hunk {
  display: flex;
  align-items: center;
  gap: 12px;
  min-height: 32px;
  padding: 0 12px;
  background: color-mix(in srgb, var(--desk) 70%, var(--paper));
  color: var(--muted-foreground);
  font-size: 12px;
  white-space: nowrap;
}

.hunk label { font-size: inherit; color: inherit }
.heading { flex: 1; overflow: hidden; text-overflow: ellipsis; font-family: var(--font-code) }

/* The halves share two tracks, so that their lines stay level if only one has a banner. */
.pair { display: grid; grid-template: auto auto / repeat(2, minmax(0, 1fr)) }
.half .line { grid-row: 2 }

.half {
  display: grid;
  grid-row: span 2;
  grid-template: subgrid / minmax(0, 1fr);
  background: color-mix(in srgb, var(--desk) 50%, var(--paper));
}

.half + .half { border-left: 1px solid var(--rule) }

.line {
  --tone: var(--paper);
  --strength: 13%;
  display: flex;
  min-width: 0;
  background: color-mix(in srgb, var(--tone) var(--strength), var(--paper));
  font: 12.5px/22px var(--font-code);
}

.line[data-change=added] { --tone: #1fae4f }
.line[data-change=removed] { --tone: #f0483c }
.line.moved { --tone: #8b5cf6; box-shadow: inset 3px 0 var(--moved) }

/* What's been read fades, which leaves the rest standing out. */
.line.read { --strength: 4% }

.tick { display: grid; flex: none; place-items: center; width: 28px; padding-left: 3px; height: 22px }
.tick input { width: 14px; height: 14px; margin: 0 }

.numbers {
  display: flex;
  flex: none;
  align-items: start;
  padding: 0;
  border-right: 1px solid var(--margin-rule);
  border-radius: 0;
  cursor: pointer;
  color: var(--muted-foreground);
  font: 11.5px/22px var(--font-code);
  user-select: none;
}

.numbers span { min-width: calc(5ch + 6px); padding-right: 6px; text-align: right }

.numbers[data-tone] { border-color: var(--ink); box-shadow: inset -3px 0 var(--ink) }
.line:hover .numbers { color: var(--foreground); background: color-mix(in srgb, var(--highlighter) 35%, transparent) }

.line.selected { box-shadow: inset 0 0 0 100vmax color-mix(in srgb, var(--highlighter) 13%, transparent) }
.line.selected .numbers { color: var(--foreground); background: var(--highlighter) }

.sign { flex: none; width: 22px; text-align: center; font-weight: 700; user-select: none }
[data-change=added] .sign { color: var(--added) }
[data-change=removed] .sign { color: var(--removed) }

code {
  flex: 1;
  min-width: 0;
  padding: 0 8px 0 0;
  border: 0;
  background: none;
  font: inherit;
  white-space: pre-wrap;
  overflow-wrap: anywhere;
  tab-size: 4;
}

.fresh {
  flex: none;
  align-self: start;
  margin: 3px 6px 0 0;
  padding: 0 6px;
  border-radius: 8px;
  background: var(--primary);
  color: var(--primary-foreground);
  font: 600 10.5px/16px var(--font-sans);
  user-select: none;
}

.word { border-radius: 2px; background: color-mix(in srgb, var(--tone) 30%, transparent) }
code small { margin-left: 2ch; color: var(--warning); font: italic 11px var(--font-sans); user-select: none }

@media (max-width: 820px) {
  .line { font-size: 11.5px }
  .numbers span { min-width: calc(3ch + 6px) }
  .sign { width: 14px }
  code { word-break: break-all }
}
