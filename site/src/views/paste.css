.paste {
  padding: 0;
  overflow: hidden;
  border: 1px solid var(--rule);
  border-radius: 12px;
  background: var(--paper);
  box-shadow: 0 14px 34px -20px #3a2c0a66;
}

.paste:has(textarea:focus-visible), .paste.dropping { border-color: var(--ring) }

form { display: block; max-width: none }

/* The field is ruled like a page of a notebook. */
textarea {
  display: block;
  width: 100%;
  height: 216px;
  field-sizing: fixed;
  resize: none;
  padding: 24px 16px 0 60px;
  border: 0;
  border-radius: 0;
  outline: 0;
  box-shadow: none;
  font: 13px/24px var(--font-code);
  background:
    linear-gradient(90deg, transparent 44px, var(--margin-rule) 44px 45px, transparent 45px) local,
    repeating-linear-gradient(transparent 0 23px, var(--rule) 23px 24px) local;
}

textarea::placeholder { white-space: pre-wrap }

.buttons { padding: 12px 16px }

.refusal {
  display: grid;
  gap: 4px;
  padding: 12px 16px;
  background: var(--destructive-soft);
  overflow-wrap: anywhere;
}

.refusal strong { color: var(--destructive) }
