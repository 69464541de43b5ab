main {
  display: grid;
  grid-template-columns: minmax(0, 1fr);
  gap: 32px;
  max-width: 880px;
  margin: 0 auto;
  padding: clamp(24px, 7vh, 72px) 20px 64px;
}

header { display: grid; gap: 12px }
header .muted { max-width: 38em; font-size: 1.05rem }

.name { display: flex; align-items: center; gap: 8px; color: var(--primary-text); font-weight: 600 }

h1 { font-size: clamp(1.9rem, 5vw, 2.9rem); line-height: 1.15; font-weight: 600 }

mark {
  padding: 0;
  color: inherit;
  background: linear-gradient(178deg, transparent 48%, var(--highlighter) 50% 88%, transparent 90%);
}

h2 { display: flex; align-items: center; gap: 8px; margin-bottom: 6px; font-size: 1.1rem }

.introduction { display: grid; grid-template-columns: repeat(auto-fit, minmax(220px, 1fr)); gap: 28px }
.introduction p { color: var(--muted-foreground) }
.introduction :global(svg) { color: var(--primary-text) }

.reviews { padding: 4px 16px; border: 1px solid var(--rule); border-radius: 12px; background: var(--paper); outline: 0 }
.reviews small { white-space: normal }
.reviews a { font-weight: 600; overflow-wrap: anywhere }
.version { font: 12px var(--font-code); overflow-wrap: anywhere }

.badges { display: grid; flex: none; justify-items: end; gap: 4px }
.badges:not(:has(*)) { display: none }
