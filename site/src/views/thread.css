.note {
  display: grid;
  grid-template-columns: minmax(0, 1fr);
  gap: 2px;
  max-width: 680px;
  margin: 8px 12px 10px 109px;
  padding: 5px 6px 10px 12px;
  border: 1px solid color-mix(in srgb, var(--ink) 45%, var(--paper));
  border-radius: 2px 10px 10px;
  background: color-mix(in srgb, var(--ink) 4%, var(--paper));
  box-shadow: 0 4px 10px -6px #3a2c0a55;
  font-size: 14px;
}

form.note { gap: 10px; padding: 12px; outline: 0 }
.echo { border-style: dashed; box-shadow: none }
.resolved { color: var(--muted-foreground); box-shadow: none }

.outdated { outline: 0 }
.outdated .note { margin-left: 12px }
.outdated article.note { gap: 6px; padding-right: 12px }
.outdated:focus .note { outline: 2px solid var(--ring) }

header { display: flex; flex-wrap: wrap; align-items: center; gap: 2px 10px }

.kind { display: inline-flex; align-items: center; gap: 5px; color: var(--ink); font-size: 13px }
.place { color: var(--muted-foreground); font: 11.5px var(--font-code); overflow-wrap: anywhere }
.buttons { display: flex; margin-inline-start: auto }
.buttons button { color: var(--muted-foreground) }

p { white-space: pre-wrap; overflow-wrap: anywhere }
small { color: var(--muted-foreground); font-size: 12px }
small button { color: var(--moved); font: inherit; text-align: start; white-space: normal }
textarea { min-height: 72px }

@media (max-width: 820px) {
  .note { margin-inline: 8px }
}
