label { display: flex; align-items: center; gap: 0.5rem; font-size: 0.9rem; font-weight: 400 }
label span { flex: none; width: 7.4rem }
label input { flex: 1; min-width: 0 }
output { font-weight: 700 }

ol { margin: 0.4rem -0.5rem; padding: 0; outline: none; list-style: none; counter-reset: rank }

li {
  display: grid;
  grid-template-columns: auto minmax(0, 1fr) auto;
  align-items: center;
  gap: 0 0.6rem;
  margin: 0;
  padding: 0.45rem 0.5rem;
  border-radius: 10px;
  counter-increment: rank;
}

li:hover, li:focus-within { background: color-mix(in srgb, var(--tint) 13%, transparent) }

li::before {
  content: counter(rank);
  width: 1.7rem;
  border-radius: 50%;
  background: color-mix(in srgb, var(--tint) 78%, black);
  color: white;
  font-weight: 700;
  line-height: 1.7rem;
  text-align: center;
}

li div { display: contents; line-height: 1.3; overflow-wrap: anywhere }
li button { grid-area: 1 / 3 }
.drop, small { grid-column: 2 / -1 }
.drop { font-size: 0.92rem }
small { color: var(--muted-foreground) }
p { margin: 0; font-size: 0.85rem }
