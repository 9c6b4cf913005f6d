.trimmer { display: grid; grid-template-columns: 1fr auto; align-items: baseline; padding-top: 10px; border-top: 1px solid var(--edge) }
.trimmer span { color: var(--faint); font-size: 0.87rem }
.trim { grid-column: span 2; width: 100%; margin: 0; accent-color: var(--tint); --primary: var(--tint) }

.along { display: flex; justify-content: space-between; align-items: center; color: var(--faint) }
.along b { color: var(--cream) }

.hooks { display: grid; grid-template-columns: 1fr 1fr; gap: 8px }

/* These two share a row, since a laptop has no room for another. Only a small phone wraps them. */
.cargo { grid-column: span 2; display: flex; flex-wrap: wrap; gap: 8px }
.cargo > :global(button) { flex: auto; padding-inline: 6px }
.cargo > .drop { flex-basis: 12.5em }
.drop:enabled:not(.frozen) { border-color: var(--gold); background: var(--gold); color: var(--night); font-weight: 700 }
