select { width: auto; font-size: 0.9rem }
p { margin: 0 }

.total { color: var(--muted-foreground); font-size: 0.9rem }

.total strong {
  margin-right: 0.2rem;
  color: var(--foreground);
  font-size: 1.9rem;
  font-variant-numeric: tabular-nums;
  line-height: 1.1;
}

.saving { font-weight: 550 }

dl { display: grid; gap: 0.3rem; margin: 0.7rem 0 0.4rem }

dl div {
  display: flex;
  justify-content: space-between;
  padding-bottom: 0.5rem;
  background: linear-gradient(to right, var(--bar) var(--share), var(--paper) 0) bottom / 100% 0.4rem no-repeat;
  font-size: 0.88rem;
}

.today { --bar: var(--tint) }
.yours { --bar: var(--hot) }
.lowest { --bar: var(--good) }

dt { color: var(--foreground); font-size: inherit; font-weight: 400 }
dd { margin: 0; font-variant-numeric: tabular-nums; font-weight: 600 }
button { font-size: 0.85rem }
