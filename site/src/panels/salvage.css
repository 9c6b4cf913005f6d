ul { display: grid; gap: 4px; margin: 0; padding: 0; list-style: none }
li { display: grid; grid-template-columns: 34px 1fr; align-items: center; gap: 8px; position: relative; margin: 0; line-height: 1.25 }
small { display: block; color: var(--faint); font-size: 0.82rem }
.whereabouts { position: absolute; right: 0; bottom: 0; color: var(--aqua); font-size: 0.82rem }
.home .whereabouts { color: var(--gold); font-weight: 700 }
