.period { align-items: end }
.stats { margin-block: 1.75rem }
.shares { display: flex; width: 18vw; max-width: 16rem; height: 0.9rem }
.shares > span { background: var(--paint); print-color-adjust: exact }
