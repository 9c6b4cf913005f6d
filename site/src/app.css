main {
  display: grid;
  grid-template: "title stage bench" auto "time stage bench" auto "story stage bench" 1fr / clamp(270px, 25vw, 390px) minmax(0, auto) clamp(360px, 28vw, 420px);
  justify-content: center;
  gap: 12px;
  min-height: 100dvh;
  padding: 14px 20px;
  background: radial-gradient(ellipse at 50% 45%, #14294a, var(--night) 70%);
  color: var(--cream);
}

header { grid-area: title; display: block }
h1 { margin: 0; font-size: 2.3rem; line-height: 1.15; letter-spacing: -0.01em }
h1 i { color: var(--aqua); font-weight: 400 }
header p { margin: 4px 0 0; color: var(--faint) }

.stage { grid-area: stage; position: sticky; top: 14px; align-self: start }
.frame { width: calc((100dvh - 28px) * 620 / 900); max-width: 100%; margin: auto }
.time { grid-area: time }
.bench { grid-area: bench }
.story { grid-area: story }
.bench, .story { display: grid; gap: 12px; align-content: start }

/* A stopped clock's card is tall. The list shows the chosen moment, so it stays in view, and the
   tagline makes room on a laptop. */
@media (min-width: 1100px) {
  .story.stopped > :global(.guide) { order: 1 }
}

@media (min-width: 1100px) and (max-height: 820px) {
  header p { display: none }
}

/* With less room, the five cards go in one column beside the bottle. */
@media (max-width: 1099px) {
  main { grid-template: "stage title" "stage time" "stage ." "stage ." "stage ." "stage ." / minmax(0, auto) 360px; align-content: start; padding-inline: 12px }
  .bench, .story { display: contents }
  .bench > :global(.inspector) { order: 1 }
  .story > :global(:last-child) { order: 2 }
}

/* On a phone they go below it, and the bottle leaves room for the scales and a stopped clock. */
@media (max-width: 639px) {
  main { display: flex; flex-direction: column; justify-content: start; gap: 10px; overflow-x: clip; padding: 8px }
  h1 { font-size: 1.7rem; text-align: center }
  header p { display: none }

  /* The picture's empty edges hang outside the space that's left for it. */
  .stage { --glance-width: 30vw; position: relative; top: 0; display: flex; justify-content: center; width: 100%; padding-right: var(--glance-width) }
  .frame { flex: none; width: min(82vw, (100svh - 305px) * 620 / 900); min-width: min(82vw, 280px); max-width: none; margin: 0 0 0 -5vw }
}
