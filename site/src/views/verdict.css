/* Its height is fixed and its words are clipped to fit, or the chart would move during a drag. */
.verdict {
  display: flex;
  flex: 1 1 20rem;
  align-items: center;
  gap: 0.6rem;
  min-width: 0;
  height: 3.4rem;
  color: var(--bad);
}

.verdict.accepted { color: var(--good) }
.verdict :global(svg) { flex: none; width: 1.9rem; height: 1.9rem }

p { display: grid; grid-template-columns: auto 1fr; align-items: baseline; margin: 0; line-height: 1.2 }
strong { font-size: 1.05rem; white-space: nowrap }
a { grid-area: 1 / 2; justify-self: start; margin-left: 0.7rem; font-size: 0.85rem; white-space: nowrap }

span {
  display: -webkit-box;
  grid-column: 1 / -1;
  overflow: hidden;
  color: var(--foreground);
  font-size: 0.9rem;
  -webkit-box-orient: vertical;
  -webkit-line-clamp: 2;
}
