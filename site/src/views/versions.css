.next { width: min(840px, calc(100vw - 24px)); max-width: none }

.title { display: flex; align-items: center; justify-content: space-between }
.next .muted { margin-bottom: 12px }
h2 { font-size: 1.4rem }

.alert + p { margin-top: 10px }
.spaced { padding-top: 10px }

.since, .departed { border: 1px solid var(--rule); border-radius: 8px; background: var(--paper) }
.since { display: flex; flex-wrap: wrap; justify-content: space-between; gap: 4px 16px; padding: 10px 12px }

.departed p { margin: 8px 12px; overflow-wrap: anywhere }
.departed p:not(:last-child) { margin-bottom: 0 }
