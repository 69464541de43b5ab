.reply { display: flex; flex-direction: column; overflow: hidden; border: 1px solid var(--rule); border-radius: 10px; background: var(--paper) }

.subject { padding: 10px 16px; border-bottom: 1px solid var(--rule); background: var(--desk); font-weight: 600; overflow-wrap: anywhere }

pre {
  flex: 1 1 min(58dvh, 520px);
  min-height: 0;
  margin: 0;
  padding: 14px 16px;
  overflow: auto;
  border: 0;
  border-radius: 0;
  background: none;
  font-size: 12.5px;
  line-height: 1.55;
  white-space: pre-wrap;
  overflow-wrap: anywhere;
  tab-size: 4;
}

.quoted { color: var(--primary-text); white-space: pre }

.row { padding: 10px 12px; border-top: 1px solid var(--rule) }
