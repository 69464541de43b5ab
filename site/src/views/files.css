main { height: 100%; overflow: auto; padding: 0 20px 120px; scroll-padding: 90px 0; outline: 0 }

.part { padding-top: 18px }

.letter { display: grid; gap: 8px; padding: 4px; overflow-wrap: anywhere }
.letter h2 { font-size: 1.3rem }
.message { white-space: pre-wrap }
details { min-width: 0; padding: 0; border: 0 }
summary { width: fit-content; padding: 0; color: var(--muted-foreground); font-size: 0.85rem; font-weight: 400 }

.sheet {
  overflow: clip;
  border: 1px solid var(--rule);
  border-radius: 8px;
  background: var(--paper);
  box-shadow: 0 1px 3px #3a2c0a14;
}

header {
  position: sticky;
  top: 0;
  z-index: 2;
  display: flex;
  flex-wrap: wrap;
  align-items: center;
  gap: 4px 10px;
  min-height: 42px;
  padding: 6px 12px;
  border-bottom: 1px solid var(--rule);
  background: var(--paper);
}

h3 { font: 600 13px var(--font-code); overflow-wrap: anywhere }

.controls { display: flex; align-items: center; gap: 10px; margin-inline-start: auto }
.controls > * { font-size: 12px }

.counts { font: 12px var(--font-code) }
ins, del { padding: 0; background: none; text-decoration: none }
ins { color: var(--added) }
del { color: var(--removed) }

.no-lines { padding: 14px 12px }
.alert { margin: 8px 12px; overflow-wrap: anywhere }

@media (max-width: 820px) {
  main { padding: 0 8px 140px; scroll-padding-bottom: 140px }
}
