/* Its height is fixed and its words are clipped to fit, or the chart would move during a drag. */
.verdict {
  display: flex;
  flex: 1 1 20rem;
  align-items: center;
  gap: 0.6rem;
  min-width: 0;
  height: 3.4rem;
  color: var(--bad);
}

.verdict.accepted { color: var(--good) }
.verdict :global(svg) { flex: none; width: 1.9rem; height: 1.9rem }

p { display: grid; margin: 0; line-height: 1.2 }
strong { font-size: 1.05rem }

span {
  display: -webkit-box;
  overflow: hidden;
  color: var(--foreground);
  font-size: 0.9rem;
  -webkit-box-orient: vertical;
  -webkit-line-clamp: 2;
}
