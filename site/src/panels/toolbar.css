.toolbar { position: absolute; top: 0; right: 0; display: flex; color: var(--faint) }

.help { display: grid; gap: 10px }
.help :is(h2, h3, p) { margin: 0 }
.help :is(h2, h3) { font-family: var(--font-heading); outline: none }
h2 { font-size: 1.6rem }
h3 { padding-top: 4px; font-size: 1.15rem }
b { color: var(--gold) }
footer { display: flex; flex-wrap: wrap; justify-content: space-between; gap: 8px; margin-top: 6px }

@media (min-width: 640px) {
  dialog { width: 38rem; max-width: 94vw }
  .help :global(dl.shortcuts) { display: grid; grid-template-columns: 1fr 1fr; column-gap: 28px; margin: 0 }
}
