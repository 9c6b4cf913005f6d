main {
  display: grid;
  grid-template: "title stage bench" auto "story stage bench" 1fr / clamp(270px, 25vw, 390px) minmax(0, auto) clamp(360px, 28vw, 420px);
  justify-content: center;
  gap: 12px;
  min-height: 100dvh;
  padding: 14px 20px;
  background: radial-gradient(ellipse at 50% 45%, #14294a, var(--night) 70%);
  color: var(--cream);
}

header { grid-area: title; display: block }
h1 { margin: 0; font-size: 2.3rem; line-height: 1.15; letter-spacing: -0.01em }
h1 i { color: var(--aqua); font-weight: 400 }
header p { margin: 4px 0 0; color: var(--faint) }

.stage { grid-area: stage; position: sticky; top: 14px; align-self: start }
.frame { width: calc((100dvh - 28px) * 620 / 900); max-width: 100%; margin: auto }
.bench { grid-area: bench }
.story { grid-area: story }
.bench, .story { display: grid; gap: 12px; align-content: start }
