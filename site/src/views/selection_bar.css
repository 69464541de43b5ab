.bar {
  position: absolute;
  inset: auto 0 18px;
  z-index: 3;
  display: flex;
  flex-wrap: wrap;
  align-items: center;
  justify-content: center;
  gap: 6px;
  width: fit-content;
  max-width: calc(100% - 16px);
  margin: 0 auto;
  padding: 8px 8px 8px 14px;
  border: 1px solid #ffffff26;
  border-radius: 12px;
  background: #1d1c22;
  color: #f4f1ea;
  box-shadow: 0 10px 30px #0005;
}

.hint {
  max-width: 250px;
  margin-inline-end: 36px;
  padding: 12px 14px;
  border-radius: 2px;
  background: #fff0a0;
  color: #3d3306;
  box-shadow: 0 6px 14px #0003;
  rotate: -1.5deg;
  pointer-events: none;
}

/* A drag has to reach the lines behind it. */
.dragging { pointer-events: none; opacity: 0.85 }

button[data-tone] { color: var(--ink) }

output { margin-right: 6px; font: 12px var(--font-code); overflow-wrap: anywhere }

@media (max-width: 820px) {
  output { flex-basis: 100%; text-align: center }
}
