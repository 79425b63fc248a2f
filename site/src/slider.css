.rope { display: grid; grid-template-columns: auto 1fr auto; gap: 0.3rem 0.6rem; align-items: center }
.rope .caption { grid-column: 1 / -1 }
.rope input { width: 100%; min-width: 0 }
.rope label { font: inherit }

@media (max-width: 760px) and (pointer: coarse) {
  .rope { row-gap: 0 }
}
