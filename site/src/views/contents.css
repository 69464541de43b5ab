nav { display: flex; flex-direction: column; height: 100% }

.tabs { flex: none; margin: 0; padding: 4px 12px 0 }
.panel { flex: 1; min-height: 0; margin: 0; padding: 8px; overflow: auto }

.tree { max-height: 100%; border: 0; background: none }
.name { flex: 1; min-width: 0; overflow: hidden; text-overflow: ellipsis }

/* A path that doesn't fit loses its start, so its folders go before its name. */
.path { direction: rtl; text-align: left }

.left { display: flex; flex: none; align-items: center; gap: 3px; color: var(--muted-foreground); font-size: 12px }
.left:has(:global(svg)) { color: var(--success) }

.hints { display: grid; justify-items: start; gap: 5px; padding: 12px 16px; border-top: 1px solid var(--rule); font-size: 12px }
.hints p { display: flex; align-items: center; gap: 8px }

.none-yet { padding: 8px }

.entry {
  display: grid;
  justify-content: stretch;
  gap: 3px;
  width: 100%;
  margin-bottom: 8px;
  padding: 8px 10px;
  border: 1px solid var(--rule);
  border-radius: 8px;
  background: var(--paper);
  text-align: start;
  white-space: normal;
  overflow-wrap: anywhere;
}

.entry:hover { border-color: var(--ink) }

.words { display: -webkit-box; overflow: hidden; -webkit-box-orient: vertical; -webkit-line-clamp: 3 }

small { color: var(--muted-foreground); font: 11px var(--font-code) }
