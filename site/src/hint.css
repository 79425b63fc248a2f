.hint { min-height: 1.5em; margin: 0.8rem 0 0; color: var(--muted-foreground); text-align: center }
.objection { color: var(--tulip); font-weight: 600 }

/* There's room for two lines, so that the controls below don't jump. */
@media (max-width: 760px) {
  .hint { min-height: 2.5em; margin-top: 0.5rem; font-size: 0.85rem; line-height: 1.25 }
}
