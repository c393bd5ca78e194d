h2 { font-size: 1.25rem; line-height: 1.25 }
.measure-next { --gap: 0.75rem; border-color: var(--tape); outline: 0; scroll-margin-block: 4.5rem }
.measure-next form { gap: 0.75rem }
.eyebrow { color: var(--tape); font-size: 0.75rem; font-weight: 700; letter-spacing: 0.08em; text-transform: uppercase }
output { font-weight: 600 }
.settled :global(svg) { width: 1.75rem; height: 1.75rem; color: var(--success) }

.stakes { display: grid; gap: 2px; max-height: 21rem; overflow-y: auto }
.stakes button { display: flex; justify-content: space-between; gap: 1rem; padding: 0.5rem 0.75rem; border-radius: var(--radius); text-align: start; outline-offset: -2px }
.stakes button:hover, .stakes button[aria-pressed=true] { background: var(--accent) }
.stakes button[aria-pressed=true] { font-weight: 600 }
.stakes .muted { white-space: nowrap }

.measure-next-link { display: none }
@media (max-width: 60rem) {
  .measure-next-link { display: flex; gap: 0.75rem; width: 100%; height: auto; margin-block-end: 1rem; text-align: start }
  .measure-next-link strong { flex: 1; white-space: normal }
}
