.fold { padding: 4px }
.fold button { height: auto; margin: 0; color: var(--muted-foreground); font-size: 12px; text-align: start; white-space: normal }
.fold .old-lines { margin: 2px 8px 6px }

.old-lines { overflow: clip; border: 1px dashed var(--rule); border-radius: 4px; background: var(--desk) }

.old-line { display: flex; font: 12.5px/22px var(--font-code) }
.old-line > span { flex: none; user-select: none }

.old-number, .new-number { min-width: calc(5ch + 6px); padding-right: 6px; color: var(--muted-foreground); font-size: 11.5px; text-align: right }

.sign { width: 22px; text-align: center; font-weight: 700 }
[data-change=added] .sign { color: var(--added) }
[data-change=removed] .sign { color: var(--removed) }

code {
  flex: 1;
  min-width: 0;
  padding: 0 8px 0 0;
  border: 0;
  background: none;
  font: inherit;
  white-space: pre-wrap;
  overflow-wrap: anywhere;
  tab-size: 4;
}

small { margin-left: 2ch; color: var(--warning); font: italic 11px var(--font-sans); user-select: none }

@media (max-width: 820px) {
  .old-line { font-size: 11.5px }
  .old-number, .new-number { min-width: calc(3ch + 6px) }
  .sign { width: 14px }
  code { word-break: break-all }
}
