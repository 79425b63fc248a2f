.verdict { display: flex; gap: 0.9rem; align-items: center; padding: 0.8rem 0.9rem; border-radius: 12px; background: var(--paper) }
.verdict h3 { margin: 0; font: 700 1.35rem var(--font-heading) }
.verdict p { color: var(--muted-foreground) }
.verdict .unscored { color: inherit; font-size: 0.85rem; font-weight: 600; line-height: 1rem }

/* That line takes its room from the padding, so that "Try again" stays in sight on a phone. */
@media (max-width: 760px) {
  .verdict:has(.unscored) { padding-block: 0.3rem }
}

.prize { display: flex; font-size: 2.6rem }

@media (prefers-reduced-motion: no-preference) {
  .prize { animation: pin-on 0.6s cubic-bezier(0.3, 1.8, 0.5, 1) }
}

@keyframes pin-on { from { scale: 0; rotate: -40deg } }

.damage { display: grid; gap: 0.4rem; font-variant-numeric: tabular-nums }
.losses { margin: 0; padding: 0 }
.losses li { display: flex; gap: 0.4rem; align-items: center; margin: 0; color: var(--tulip) }
.losses span { flex: 1 }
.losses svg { width: 1.1em; stroke: #6b4a2b }
