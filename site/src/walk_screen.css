/* The route is drawn like a bus line, with a dot for each corner. */
.route { display: grid; gap: 0; margin: 0; padding: 0; list-style: none }
.route li { position: relative; margin: 0; padding-inline-start: 1.75rem }
.route li::before { content: ""; position: absolute; box-sizing: border-box }
.stop { font-weight: 600 }
.stop::before { z-index: 1; inset-inline-start: 0; top: calc(50% - 7px); width: 14px; height: 14px; border: 3px solid var(--route); border-radius: 50%; background: var(--card) }
.step { display: flex; align-items: center; justify-content: space-between; gap: .5rem; padding-block: .6rem }
.step::before { inset-inline-start: 5px; inset-block: -.6rem; width: 4px; background: var(--route) }
.step small { margin-inline-start: .5rem; color: var(--muted-foreground); white-space: nowrap }
