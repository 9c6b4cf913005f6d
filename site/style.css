@import "stet/look";

@palette { color: #3fb8c0; gray: cool }

:root {
  --font-heading: "Iowan Old Style", "Palatino Linotype", Palatino, Georgia, "Liberation Serif", serif;
  --font-size: 15px;
  --radius: 10px;
  --night: #0b1526;
  --panel: #13233a;
  --edge: #273d5a;
  --cream: #f8efdc;
  --faint: #a9bbd0;
  --gold: #ffcf6b;
  --aqua: #6fdde6;
  --ember: #ff9559;
}

body { background: var(--night); color: var(--cream) }

/* Each diver has one color, wherever it's shown. */
.tint-pip { --tint: #ff7d73 }
.tint-mabel { --tint: #ffc44d }
.tint-otto { --tint: #8fe06c }
.tint-juno { --tint: #f79be0 }
.tint-bruno { --tint: #a99cff }

.panel {
  display: grid;
  gap: 10px;
  padding: 14px 16px;
  border: 1px solid var(--edge);
  border-radius: 16px;
  background: var(--panel);
}

.panel h2 { margin: 0; font: 700 1.25rem / 1.2 var(--font-heading) }
.panel p { margin: 0 }
.panel > header { display: flex; justify-content: space-between; align-items: baseline; gap: 8px }
.panel > header p { color: var(--faint); font-size: 0.87rem }

/* A control that's frozen with the clock looks disabled, but still hears a press. */
.frozen { opacity: 0.5; cursor: not-allowed }

.toasts { --toasts-inset: auto auto 1rem 1rem }

/* A small screen has only its title to spare, which is room for the newest notice. */
@media (max-width: 1099px), (max-height: 675px) {
  .toasts { --toasts-inset: 2px auto auto 1rem }
  .toast { margin-top: 0; gap: 6px; padding-block: 4px; min-height: 40px }
  .toast kbd { display: none }
  .toast ~ .toast { display: none }
}

@media (max-width: 1099px) {
  .toasts { --toasts-inset: 2px 1rem auto auto }
}

/* The look's grays are replaced by the blues of the night. */
.dark { --background: #0b1526; --card: #13233a; --popover: #13233a; --muted: #16283f; --secondary: #1c3050; --accent: #233a5c; --border: #273d5a }

/* A small laptop gets smaller type, so that the diver's buttons stay in view. */
@media (min-width: 1100px) and (max-height: 760px) {
  :root { --font-size: 14px; --spacing: 3.5px }
  .panel { gap: 6px; padding-block: 10px }
}
