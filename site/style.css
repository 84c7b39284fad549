@import "stet/look";

@palette { color: #ffc845 }

:root {
  --night: #170c24;
  --booth: #261538;
  --trim: #4a3066;
  --gold: #ffc845;
  --cream: #fff4dc;
  --faded: #c3aed6;
  --font-heading: "Cooper Black", Rockwell, Georgia, serif;
  --radius: 10px;
  color-scheme: dark;
}

body {
  background: radial-gradient(ellipse at 50% 0, #2f1745, var(--night) 70%) no-repeat var(--night);
  color: var(--cream);
}

/* The ramp is 8 wide by 9 high, and as large as the window lets it be. */
.game {
  --stage-width: max(20rem, min((100dvh - 2rem) * 8 / 9, 100vw - 26rem));
  display: grid;
  grid-template: auto auto 1fr auto / var(--stage-width) 22rem;
  gap: 1rem 2rem;
  justify-content: center;
  padding: 1rem;
  background: none;
  color: inherit;
}

h1 {
  margin: 0.5rem 0 0;
  color: var(--gold);
  font-size: 1.9rem;
  font-weight: 700;
  line-height: 1.1;
  text-shadow: 0 2px 0 #b3243c, 0 0 1.5rem #ffc84555;
}

h1 small {
  color: var(--cream);
  font-size: 0.6em;
  font-style: italic;
  text-shadow: none;
}

.stage {
  position: sticky;
  top: 1rem;
  container-type: inline-size;
  grid-row: 1 / -1;
  grid-column: 1;
  align-self: start;
  overflow: hidden;
  border-radius: 14px;
  box-shadow: 0 0 0 2px #8a5a2b, 0 1rem 3rem #0009;
}

canvas {
  display: block;
  width: 100%;
  height: auto;
  aspect-ratio: 8 / 9;
  touch-action: none;
}

canvas.grabbable {
  cursor: grab;
}

canvas.sighting {
  cursor: crosshair;
}

.banner {
  position: absolute;
  inset: 4% 0 auto;
  text-align: center;
  pointer-events: none;
  animation: arrive 0.4s cubic-bezier(0.3, 1.7, 0.5, 1);
}

.banner strong {
  color: var(--gold);
  font: 700 9cqw / 1.1 var(--font-heading);
  text-shadow: 0 0.06em 0 #b3243c, 0 0 0.5em #000;
}

.banner.sorry strong {
  color: var(--cream);
  font-size: 7cqw;
}

.caption {
  position: absolute;
  inset: auto 0 11.5%;
  margin: 0;
  font-size: max(0.75rem, 2.4cqw);
  text-align: center;
  text-shadow: 0 0 0.5em #000;
  pointer-events: none;
}

.applause {
  top: 18%;
}

.applause ul {
  display: flex;
  justify-content: center;
  gap: 5cqw;
  margin: 1cqw 0 0;
  padding: 0;
  color: var(--faded);
  font-size: max(0.8rem, 2.6cqw);
  list-style: none;
}

.applause li {
  margin: 0;
}

.applause span {
  display: block;
  color: var(--night);
  font-size: 11cqw;
  line-height: 1.1;
}

.applause .earned {
  color: var(--cream);
}

.applause .earned span {
  color: var(--gold);
  text-shadow: 0 0 0.4em #ffc84588;
}

@keyframes arrive {
  from {
    opacity: 0;
    scale: 0.6;
  }
}

.places {
  display: grid;
  grid-template-columns: minmax(0, 1fr);
  gap: 0.25rem;
}

.places button {
  border: 2px solid transparent;
  background: var(--booth);
  color: var(--cream);
}

.places button[aria-current="true"] {
  border-color: var(--gold);
}

.picker {
  display: grid;
  grid-auto-columns: minmax(0, 1fr);
  grid-auto-flow: column;
  gap: 0.25rem;
}

.picker button {
  display: grid;
  place-content: center;
  gap: 0;
  height: 2.9rem;
  padding: 0;
  font-weight: 700;
  line-height: 1.2;
}

.places small {
  color: var(--trim);
  font-size: 0.65rem;
}

.places b {
  color: var(--gold);
  font-weight: inherit;
}

.shared {
  display: grid;
  gap: 0.25rem;
  max-height: 8.5rem;
  margin: 0;
  padding: 0;
  overflow-y: auto;
  list-style: none;
}

.shared li {
  display: grid;
  grid-template-columns: minmax(0, 1fr) auto;
  gap: 0.25rem;
  margin: 0;
}

.shared button {
  justify-content: space-between;
  height: auto;
  min-height: 2.25rem;
  outline-offset: -2px;
  text-align: start;
}

.shared button + button {
  color: var(--faded);
}

.shared small {
  flex: none;
  font-size: 0.8rem;
}

.toasts {
  --toasts-inset: 0.5rem 0.5rem auto auto;
}

.toast {
  border-color: var(--gold);
  background: var(--booth);
  color: var(--cream);
}

.panel {
  position: relative;
  display: flex;
  flex-direction: column;
  gap: 1rem;
}

.story {
  order: -1;
  min-height: 6.5rem;
}

/* "Edit" goes where "Try it" was. */
.trial {
  order: -2;
}

.story h2 {
  margin: 0 0 0.25rem;
  font-size: 1.35rem;
}

.story p {
  margin: 0;
  font-size: 1rem;
}

.actions {
  display: flex;
  gap: 0.5rem;
}

.actions button {
  height: 3rem;
  border-color: var(--trim);
  background: var(--booth);
  color: var(--cream);
  font-size: 1rem;
}

.actions .primary {
  flex: 1;
  border-color: var(--gold);
  background: var(--gold);
  color: var(--night);
  font-weight: 700;
}

.actions .wide {
  flex: 1;
}

.actions button[aria-disabled="true"] {
  opacity: 0.5;
}

.actions button:hover:enabled {
  filter: brightness(1.15);
}

/* This is as large with its button as without, so nothing moves when an edit takes that away. */
.share {
  display: grid;
  flex: 1;
  align-items: center;
  height: 3rem;
  color: var(--faded);
  line-height: 1.2;
  text-align: center;
}

.share > button {
  border-color: var(--gold);
}

/* A maker's title keeps its spaces, and may be one long word. */
.title {
  overflow-wrap: anywhere;
  white-space: pre-wrap;
}

.controls {
  display: grid;
  gap: 0.5rem;
  padding: 0.75rem 1rem;
  border-radius: var(--radius);
  background: var(--booth);
}

.cast {
  display: flex;
  gap: 0.25rem;
}

.cast button {
  flex: 1;
  min-width: 0;
  padding-inline: 0;
  border: 2px solid transparent;
  background: var(--night);
}

.cast button[aria-pressed="true"] {
  border-color: currentColor;
}

.slider {
  display: grid;
  grid-template-columns: 4rem 1fr 4.25rem;
  gap: 0.5rem;
  align-items: center;
  color: var(--faded);
}

.slider input {
  width: 100%;
  accent-color: var(--gold);
}

.reading {
  color: var(--cream);
  font-variant-numeric: tabular-nums;
  text-align: end;
  white-space: nowrap;
}

.workbench {
  gap: 0.5rem;
}

.workbench .controls {
  grid-template-columns: minmax(0, 1fr);
  gap: 0.25rem;
  padding: 0.5rem 0.75rem;
}

.workbench .cast {
  display: grid;
  grid-template-columns: repeat(5, minmax(0, 1fr));
}

.tools {
  display: flex;
  gap: 0.25rem;
}

.tools button,
.setting button {
  flex: auto;
  padding-inline: 0;
  border-color: var(--trim);
  background: none;
  color: var(--cream);
}

.setting {
  display: grid;
  grid-template-columns: 6rem minmax(0, 1fr) 3.75rem;
  gap: 0.5rem;
  align-items: center;
  color: var(--faded);
  font-weight: 400;
}

.setting input,
.setting select {
  width: 100%;
  min-width: 0;
  accent-color: var(--gold);
}

.setting select,
.setting input:not([type="range"]) {
  border-color: var(--trim);
  background-color: var(--night);
  color: var(--cream);
}

.setting input[inputmode] {
  font-variant-numeric: tabular-nums;
  text-align: end;
}

label.setting > * {
  grid-column: 2 / -1;
}

.refusal-holder {
  display: contents;
}

/* This floats over the window's top, so it's always in sight, and moves no control when it comes. */
.refusal {
  position: fixed;
  inset: 0.5rem 0.5rem auto;
  width: fit-content;
  margin: 0 auto;
  padding: 0.5rem 1rem;
  border: none;
  border-radius: var(--radius);
  background: #b3243c;
  color: var(--cream);
  box-shadow: 0 0.25rem 1rem #000a;
  font-size: 1rem;
  text-align: center;
  pointer-events: none;
}

.refusal:empty {
  opacity: 0;
}

.tally {
  display: flex;
  justify-content: space-between;
  margin: 0;
  padding: 0.75rem 1rem;
  border-radius: var(--radius);
  background: var(--booth);
}

.tally dt,
.tally small {
  color: var(--faded);
  font-size: 0.8rem;
  font-weight: 400;
}

.tally dd {
  margin: 0;
  font-size: 1.4rem;
  font-weight: 700;
  font-variant-numeric: tabular-nums;
}

.game > footer {
  display: flex;
  justify-content: space-between;
}

dialog {
  --border: var(--trim);
  width: min(32rem, 100vw - 2rem);
  background: var(--booth);
  color: var(--cream);
}

dialog h2 {
  color: var(--gold);
  font-size: 1.5rem;
}

dialog h2:focus-visible {
  outline: none;
}

dialog dl + h2 {
  margin-top: 1.5rem;
}

dialog ol {
  display: grid;
  gap: 0.5rem;
  margin: 0.75rem 0 1rem;
}

.link-dialog {
  line-height: 1.5;
  text-align: start;
}

.link-dialog textarea {
  width: 100%;
  height: 6rem;
  margin-block: 0.75rem;
  background: var(--night);
  color: var(--faded);
  word-break: break-all;
}

.link-dialog footer {
  display: flex;
  gap: 0.5rem;
  align-items: center;
}

.link-dialog footer span {
  flex: 1;
}

.link-dialog footer .primary {
  flex: none;
}

@media (max-width: 47rem) {
  .game {
    grid-template: none / minmax(0, 34rem);
    gap: 0.75rem;
    padding: 0.5rem;
  }

  h1 {
    margin: 0;
    font-size: 1.5rem;
    text-align: center;
  }

  .stage {
    position: relative;
    top: 0;
    grid-row: 2;
  }

  .shared {
    max-height: none;
  }

  .places {
    grid-row: 4;
  }

  .story {
    order: 0;
    min-height: 5rem;
  }

  .trial {
    order: 0;
  }
}

@media (prefers-reduced-motion: reduce) {
  .banner {
    animation: none;
  }
}
