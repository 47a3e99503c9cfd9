.ladder { display: grid; grid-template-columns: repeat(auto-fit, minmax(2.9rem, 1fr)); gap: .25rem }
.rung { position: relative; display: grid; grid-template-columns: 1fr; justify-items: center; gap: .1rem; padding: .35rem 0 .2rem; border: 2px solid transparent; border-radius: var(--radius); background: var(--card); cursor: pointer }
.rung:hover { border-color: var(--border) }
.rung:has(:checked) { border-color: var(--primary); background: color-mix(in srgb, var(--primary) 8%, var(--card)) }
.rung:has(:focus-visible) { outline: 2px solid var(--ring); outline-offset: 2px }
.today { min-height: 1.1rem; font-size: .7rem; color: var(--muted-foreground) }
.column { display: flex; flex-direction: column; justify-content: end; align-items: center; width: 60%; height: 78px; border-bottom: 1px solid var(--border) }
.rides { font-size: .8rem; font-weight: 600 }
.bar { flex: none; width: 100%; border-radius: 4px 4px 0 0; background: var(--bus) }
.loses .bar { background: var(--barred) }
