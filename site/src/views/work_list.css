.work :global(:is(table, thead, tr, th, td)) { background: var(--panel) }

.summary { margin-bottom: 0.6rem }
.summary p { margin: 0 }

.building {
  display: grid;
  padding-inline-start: 0.6rem;
  border-inline-start: 4px solid var(--tint);
  line-height: 1.3;
  overflow-wrap: anywhere;
}

.building strong { font-weight: 550 }
.building small { color: var(--muted-foreground); font-weight: 400 }
.work .hopeless { color: var(--bad); font-weight: 600 }

.choice { display: flex; align-items: center; gap: 0.45rem; font-weight: 400; cursor: pointer }
.choice.chosen { font-weight: 650 }
.choice.useless { color: var(--muted-foreground); cursor: default }
