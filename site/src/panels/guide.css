.guide { --faint: #6b6250; --ink: #22304a; --sea: #126b7c; gap: 6px; border: 0; background: var(--cream); color: var(--ink) }
.eyebrow { font-weight: 700; letter-spacing: 0.06em; text-transform: uppercase }

.guide :global([role="tablist"]) { gap: 0; margin: 0 -2px; border: 0; box-shadow: none; overflow: visible }
.guide :global([role="tab"]) { flex: 1; justify-content: center; min-width: 0; padding: 0; border: 0; box-shadow: none }

.bead {
  display: grid;
  place-items: center;
  width: 25px;
  height: 25px;
  border-radius: 50%;
  background: #e6d9bb;
  color: var(--ink);
  font-size: 0.85rem;
  font-weight: 700;
}

.bead.found { background: var(--sea); color: #fff }
.guide :global([aria-selected="true"]) .bead { outline: 2px solid var(--ink); outline-offset: 1.5px }

.lesson { display: grid; gap: 8px; margin: 0; padding: 0; line-height: 1.38 }
.question { color: var(--sea); font: italic 700 1.13rem / 1.25 var(--font-heading) }
.hint { color: var(--faint); font-size: 0.9rem }
#hover-clock { font-weight: 700; font-variant-numeric: tabular-nums }
.next { margin-top: 2px; border: 0; background: var(--ink); color: var(--cream) }
