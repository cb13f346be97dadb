hgroup p { margin: 0; color: var(--muted-foreground); font-size: 0.88rem }

.name { display: inline-flex; align-items: center; gap: 0.5rem; font-weight: 550 }

.name::before {
  content: "";
  flex: none;
  width: 0.7rem;
  height: 0.7rem;
  border-radius: 3px;
  background: var(--tint);
}

.buildings :global(:is(table, thead, tr, th, td)) { background: var(--panel) }
.actions { display: inline-flex; gap: 0.2rem }
.buildings :global(td.solved) { color: var(--cool) }
