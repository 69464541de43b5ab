.workspace { display: flex; flex-direction: column; height: 100dvh }

header {
  display: flex;
  align-items: center;
  gap: 12px;
  padding: 8px 12px;
  border-bottom: 1px solid var(--rule);
  background: var(--paper);
}

header > * { flex: none }

h1 { flex: 1; min-width: 0; overflow: hidden; text-overflow: ellipsis; white-space: nowrap; font-size: 1.15rem }

.body { flex: 1; min-height: 0 }
.desk { position: relative; height: 100% }

@media (max-width: 820px) {
  header { flex-wrap: wrap; gap: 6px }
  header button { font-size: 14px }
  h1 { flex-basis: calc(100% - 170px) }
  .total { flex: 1 40px; font-size: 12px }
}
