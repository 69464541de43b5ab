.strays { min-width: 0; overflow: clip; border: 1px solid var(--warning); border-radius: 8px; background: var(--paper) }

header {
  position: sticky;
  top: 0;
  display: flex;
  flex-wrap: wrap;
  align-items: center;
  gap: 4px 10px;
  padding: 10px 12px;
  border-bottom: 1px solid var(--rule);
  background: var(--paper);
}

p { color: var(--warning); font-size: 13px; font-weight: 600 }
label { margin-inline-start: auto; font-size: 12px }

pre { margin: 0; padding: 12px; border: 0; background: none; white-space: pre-wrap }
mark { padding: 0; background: var(--highlighter); color: inherit }
