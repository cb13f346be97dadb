.method { display: grid; grid-template-columns: repeat(auto-fit, minmax(min(18rem, 100%), 1fr)); gap: 1rem 2.5rem }
.method > div { display: grid; align-content: start; gap: 0.5rem }
p { margin: 0; color: var(--muted-foreground); font-size: 0.92rem }

label { display: flex; align-items: center; justify-content: space-between; gap: 1rem; font-weight: 400 }
input { width: 6.5rem; text-align: right }
