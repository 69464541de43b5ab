.banner {
  --ink: var(--moved);
  display: flex;
  align-items: center;
  gap: 8px;
  padding: 3px 12px;
  background: color-mix(in srgb, var(--ink) 5%, var(--paper));
  box-shadow: inset 3px 0 var(--ink);
  color: var(--ink);
  font-size: 12px;
}

.edited { --ink: var(--warning); font-weight: 600 }

code { display: inline-block; padding: 0; border: 0; background: none; font-size: 11.5px; font-weight: 400; overflow-wrap: anywhere }

button { color: inherit; font: inherit; text-align: start; text-decoration: underline; white-space: normal; overflow-wrap: anywhere }
