.ribbon { display: flex; flex: none; overflow: hidden }

button {
  display: flex;
  flex-basis: 0;
  justify-content: start;
  min-width: 0;
  height: 7px;
  min-height: 0;
  padding: 0;
  border-radius: 0;
  background: var(--rule);
  box-shadow: -2px 0 var(--paper);
}

span { height: 100%; background: var(--success-mark) }

@media (prefers-reduced-motion: no-preference) {
  span { transition: width 0.25s }
}
