@import "stet/look";

/* The blue of a solar cell. The build works out the page's other colors from it. */
@palette { color: #1f4a8f; gray: warm }

:root {
  --certain: light-dark(#1c3f7c, #4177d4);
  --doubtful: light-dark(#fff3d1, #4a3c17);
  --doubtful-edge: light-dark(#a86a00, #f0b840);
  --doubtful-text: light-dark(#7a4b00, #ffe2a3);
  --at-stake: light-dark(#ffc35c, #8a5a12);
  --tape: light-dark(#b85000, #ffa552);
  --roof: light-dark(#ece7df, #35322e);
  --pencil: light-dark(#857c70, #999083);
  --brick: light-dark(#b04a2f, #e07b5f);
}

.with-sidebar { display: grid; grid-template-columns: minmax(0, 1fr) 23rem; gap: 1.5rem; align-items: start }
.with-preview { display: grid; grid-template-columns: 25rem minmax(0, 1fr); gap: 1.5rem; align-items: start }
.spread { justify-content: space-between }
.pair { display: grid; grid-template-columns: repeat(2, minmax(0, 1fr)); gap: 1rem; align-items: start }
.short-form { max-width: 28rem }

@media (max-width: 60rem) {
  .with-sidebar, .with-preview { grid-template-columns: minmax(0, 1fr) }
}

.drawing-card, .drawing-card figcaption { --gap: 0.4rem; margin: 0 }
.range { gap: 0.25rem; margin: 0; padding: 0; border: 0 }
.range legend { margin-bottom: 0.4rem; padding: 0; font-size: inherit }
.range legend .muted { font-weight: normal }

/* A survey */
h1, .note { overflow-wrap: anywhere }
.note { white-space: pre-wrap }
.flow > .alert { max-width: none; margin-block-end: 1.5rem }
.old-standard :is(p, ul) { margin-block: 0.25rem }
.offer p, .preview > .row p { margin: 0 }
.preview { --gap: 0.5rem; padding: 0.75rem; border: 2px dashed var(--primary); border-radius: var(--radius); background: var(--accent); scroll-margin-block: 4.5rem }
.add-obstacle { justify-content: space-between; padding: 0.75rem 1.25rem; border: 1px dashed var(--pencil); border-radius: var(--radius) }
.history { max-width: 46.5rem }
.cards { display: grid; grid-template-columns: repeat(auto-fill, minmax(min(100%, 19rem), 1fr)); gap: 1rem; outline: 0 }
.cards > .card { --gap: 0.4rem }
.removals { margin-block-start: 1.5rem; outline: 0 }
.removals .card { border-style: dashed; border-color: var(--pencil); background: none; box-shadow: none }
.measurements { display: block; margin: 0; font-variant-numeric: tabular-nums }
.measurements > div { display: flex; align-items: baseline; justify-content: space-between; gap: 1rem; padding-block: 0.4rem; border-top: 1px solid var(--border) }
.measurements dt { color: var(--muted-foreground); font-weight: normal }
.measurements dt::first-letter { text-transform: uppercase }
.measurements dd { margin: 0; white-space: nowrap }
.roof-dialog { width: 68rem }

@media screen and (max-width: 40rem) {
  .drawing-card { padding: 0.75rem }
}

@media screen {
  .printout { display: none }
}

@media print {
  :root { color-scheme: light }
  .screen-only, button { display: none !important }
  .printout > .cards { margin-block-start: 1.5rem }

  /* The look would print an open dialog in place of a survey's printout. */
  dialog:not(.sign-in-again) { display: none !important }
  :focus { outline: 0 }
}

/* Signing in */
.entrance {
  display: grid;
  grid-template-columns: repeat(auto-fit, minmax(min(100%, 18rem), 24rem));
  gap: 2rem 5rem;
  place-content: center;
  align-items: center;
  min-height: 100dvh;
  padding: 1.5rem;
}
.pitch strong { font-size: 2.25rem; line-height: 1.1; letter-spacing: -0.02em }
.pitch p { font-size: 1.1rem; color: var(--muted-foreground) }
.emblem { display: grid; grid-template: repeat(2, 3rem) / repeat(5, 2rem); gap: 3px }
.emblem span { border-radius: 2px; background: var(--certain) }
.emblem .doubtful { border: 2px dashed var(--doubtful-edge); background: var(--doubtful) }
.sign-in { width: 100%; max-width: 24rem; margin-inline: auto }
.signed-out { visibility: hidden }
.sign-in-again { width: 26rem; border: 0; background: none; box-shadow: none }
.sign-in-again[open] { display: grid; gap: 1rem }
.sign-in-again > .row { order: -1 }
.sign-in-again::backdrop { background: var(--background) }
