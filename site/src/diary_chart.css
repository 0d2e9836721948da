.diary { display: grid; margin-block-end: 0.75rem }
button {
  display: grid;
  grid-template-columns: 3.4rem 1fr 4rem;
  gap: 0.5rem;
  align-items: center;
  width: 100%;
  min-height: 0;
  padding: 1px 0.25rem;
  border-radius: 3px;
  font-size: 0.8rem;
  color: var(--muted-foreground);
  white-space: nowrap;
}
button:hover { background: var(--secondary) }
button[aria-pressed=true] { background: var(--selected); color: var(--foreground); font-weight: 600 }
.road-bar { height: 1.1rem; border-radius: 2px }
.number { text-align: end }
