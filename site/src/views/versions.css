.next { width: min(840px, calc(100vw - 24px)); max-width: none }

.title { display: flex; align-items: center; justify-content: space-between }
h2 { font-size: 1.4rem }

.preface { display: grid; grid-template-columns: minmax(0, 1fr); gap: 10px }
