.result { display: grid; gap: 1rem; align-content: start; padding: 1.25rem; border: 1px solid var(--border); border-radius: 1rem; background: var(--card) }
.result.rides { border-color: var(--bus); background: color-mix(in srgb, var(--bus) 14%, var(--card)) }

.verdict { display: flex; align-items: center; gap: 1rem }
.verdict h2 { margin: 0; font-size: 1.25rem; overflow-wrap: anywhere }
.verdict p { margin: .15rem 0 0 }
.emblem { display: grid; place-items: center; flex: none; width: 3.25rem; height: 3.25rem; border-radius: 50%; background: var(--primary); color: var(--primary-foreground) }
.emblem :global(svg) { width: 1.6rem; height: 1.6rem }
.rides .emblem { background: var(--bus); color: var(--on-bus) }
.notice { margin: 0; max-width: none }

.track { position: relative; height: .65rem; border-radius: 1rem; background: var(--border) }
.walked { height: 100%; border-radius: inherit; background: var(--route) }
.limit { position: absolute; inset-block: -.3rem; width: 3px; margin-left: -3px; border-radius: 2px; background: var(--foreground) }
.gauge p { display: flex; justify-content: space-between; max-width: none; margin: .5rem 0 0; color: var(--muted-foreground) }
.gauge strong { color: var(--foreground) }
