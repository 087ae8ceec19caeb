/* The layout of the page, and the panel beside the window. */
body { background: var(--night); color: var(--ink) }

/* The panel can grow tall enough to need a scroll bar, which mustn't push the map aside. */
@media (width > 60rem) {
  html { scrollbar-gutter: stable; background: var(--night) }
}

.app {
  display: grid;
  grid-template: "tools stage title" auto "tools stage panel" 1fr / auto minmax(0, auto) 24rem;
  justify-content: center;
  gap: 1rem 2rem;
  min-height: 100dvh;
  padding: 1.25rem 1.5rem;
  background: radial-gradient(60rem 40rem at 38% 45%, #2a2145, transparent 70%), var(--night);
}

.app > header { grid-area: title }
.app > header p { margin: 0.5rem 0 0; color: var(--faint) }
h1 { margin: 0; font-size: 2.3rem; font-weight: 600; line-height: 1.1; letter-spacing: -0.01em }
h1 em { color: var(--cat); font-weight: 400 }
h2 { margin: 0; font-size: 1.2rem }

.stage {
  grid-area: stage;
  position: sticky;
  top: 1.25rem;
  align-self: start;
  width: min(100dvh - 5rem, 100vw - 35.5rem);
}

.window { position: relative }

.tools {
  grid-area: tools;
  position: sticky;
  top: 1.25rem;
  align-self: start;
  display: grid;
  gap: 0.25rem;
  padding: 0.3rem;
  border: 1px solid #ffffff14;
  border-radius: 14px;
  background: #ffffff08;
}

.tools button { flex-direction: column; gap: 0.2rem; height: auto; padding: 0.55rem 0.5rem; font-size: 0.75rem }
.tools svg { width: 1.35rem; height: 1.35rem }
.tools hr { margin: 0.15rem 0.4rem }
.tools [aria-pressed="true"] { background: #ffffff22 }
.tools .tool-cats svg { color: var(--cat) }
.tools .tool-dogs svg { color: var(--dog) }

.panel { grid-area: panel; display: grid; gap: 0.75rem; align-content: start }

.panel > section {
  display: grid;
  gap: 0.65rem;
  padding: 0.9rem 1rem;
  border: 1px solid #ffffff14;
  border-radius: 14px;
  background: #ffffff08;
}

/* Where a header is short of room, its heading takes two lines, and then its last button drops down. */
.panel header { display: flex; flex-wrap: wrap; align-items: center; gap: 0.5rem }
.panel h2 { flex: 1 1 min-content; max-width: max-content }
.panel p { margin: 0 }
.hint { color: var(--faint); font-size: 0.875rem }
span.cat { color: var(--cat) }
span.dog { color: var(--dog) }
.summary { font-family: var(--font-heading); font-size: 1.1rem }
.too-thin .tint { display: inline-block; padding-left: 0.3em; border-left: 1em solid; color: var(--ink); line-height: 1 }
.buttons { display: flex; gap: 0.5rem }
.buttons .primary, .segmented button { flex: 1 }
.segmented { display: flex; width: 100% }

.scenes { display: grid; grid-template-columns: repeat(3, 1fr); gap: 0.35rem }
.scenes button { padding-inline: 0.25rem }
.scenes [aria-pressed="true"] { background: #ffc44d26; color: var(--cat) }

.legend { position: relative; display: flex; justify-content: center; align-items: center; gap: 0.5rem; margin: 0.6rem 0 0; color: var(--faint); font-size: 0.8rem }
.legend svg { flex: none; width: 2.1rem }
.stage:has(.layout-lined_up) .legend { visibility: hidden }
.legend .more { position: absolute; visibility: visible }

/* A warning about a link has a blank button, which comes with a hint of its key. */
.toast button:empty, .toast button:empty + kbd { display: none }

.help { width: 38rem; background: #1d192c }
.help h2 { margin-bottom: 1.25rem; font-size: 1.5rem; outline: none }
.help p:not(.hint) { color: var(--ink) }

.invitation {
  position: absolute;
  inset: 50% auto auto 50%;
  translate: -50% -50%;
  width: 16rem;
  margin: 0;
  padding: 0.9rem 1rem;
  border-radius: 14px;
  background: #12101ce0;
  text-align: center;
  pointer-events: none;
}

@media (max-width: 60rem) {
  .app { display: flex; flex-direction: column; justify-content: start; gap: 0.75rem; padding: 1rem max(0.75rem, 50vw - 19rem); background: none }
  h1 { font-size: 1.9rem }
  .stage { display: contents }
  .legend { margin: 0 }

  /* A page that shrinks while it's scrolled to its foot slides down, which mustn't move a map that's in sight. */
  .panel { min-height: 100dvh }
  .tools { position: static; align-self: stretch; grid-template-columns: repeat(9, minmax(0, 1fr)); gap: 0 }
  .tools button { min-width: 0; padding-inline: 0; font-size: min(0.75rem, 3.3vw) }
  .tools hr { display: none }
}

@media (width < 22.5rem) {
  .scenes { grid-template-columns: repeat(2, 1fr) }
}

/* On an upright phone the window stays in sight while the controls scroll under it. */
@media (max-width: 30rem) and (min-height: 40rem) {
  .window { position: sticky; top: 0; z-index: 2; margin-inline: -0.75rem; padding: 0.4rem 0.75rem; background: var(--night) }
  html { scroll-padding-top: 100vw }

  /* That padding is the map's own room. Focusing the map mustn't scroll the knife's verdict away. */
  .map.tool-knife { scroll-margin-top: -100vw }
}
