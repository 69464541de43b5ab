.finish { width: min(1140px, calc(100vw - 24px)); max-width: none }

.title { display: flex; align-items: center; justify-content: space-between }
h2 { font-size: 1.4rem }

.halves { display: grid; grid-template-columns: 320px minmax(0, 1fr); gap: 24px }

.checklist { display: grid; gap: 8px; margin: 0; padding: 0; list-style: none }
li { display: flex; align-items: center; gap: 8px; margin: 0; color: var(--warning) }
li span { flex: 1; color: var(--foreground) }
.settled { color: var(--success) }

fieldset { display: grid; gap: 6px }

.verdict {
  display: flex;
  align-items: center;
  gap: 10px;
  width: 100%;
  padding: 10px 12px;
  border: 1px solid var(--rule);
  border-radius: 8px;
  font-weight: 600;
}

.verdict:has(:checked) { border-color: var(--ring); background: var(--selected) }
.verdict:has(:disabled) { border-style: dashed; color: var(--muted-foreground) }
.locked { display: flex; align-items: center; gap: 5px; margin-inline-start: auto; font-size: 12px; font-weight: 400 }

@media (max-width: 820px) {
  .halves { grid-template-columns: minmax(0, 1fr) }
}
