@import "stet/look";

@palette { color: #c8481c; gray: cool }

:root {
  --radius: 10px;
  --font-size: 15px;
  --font-heading: "Iowan Old Style", "Palatino Linotype", Charter, Georgia, serif;

  --paper: light-dark(#eef2f6, #0c121c);
  --panel: light-dark(#fff, #151d2b);
  --hot: light-dark(#dd4f17, #ff8a4c);
  --cool: light-dark(#1f63b8, #7db6ff);
  --good: light-dark(#14713d, #62d48f);
  --bad: light-dark(#c0173b, #ff7088);
  --tint: light-dark(#7b8798, #8793a5);
}

/* These avoid orange and red, which stand for the supply and for a shortage. */
[data-tint="0"] { --tint: #8a7a66 }
[data-tint="1"] { --tint: #5d8fc9 }
[data-tint="2"] { --tint: #7a66d6 }
[data-tint="3"] { --tint: #5e7d96 }
[data-tint="4"] { --tint: #17968f }
[data-tint="5"] { --tint: #b565ad }
[data-tint="6"] { --tint: #7f9c2c }
[data-tint="7"] { --tint: #b08f22 }

html, body { background: var(--paper) }

.page { max-width: 92rem; margin: 0 auto; padding: 0.9rem 1.25rem 3rem }

.masthead {
  display: flex;
  flex-wrap: wrap;
  align-items: center;
  justify-content: space-between;
  gap: 0.5rem 1.5rem;
  margin-bottom: 0.8rem;
}

.masthead h1 { font-size: 1.65rem; line-height: 1.15 }
.masthead p { margin: 0; color: var(--muted-foreground) }

main, .stage, .side { display: grid; grid-template-columns: minmax(0, 1fr); gap: 0.75rem }

@media (44rem <= width < 66rem) {
  .side { grid-template-columns: repeat(2, minmax(0, 1fr)) }
}

@media (width >= 66rem) {
  main { grid-template-columns: minmax(0, 1fr) 22rem }
  main > .panel { grid-column: 1 / -1 }
  .stage { align-content: start }
  .side { grid-area: 1 / 2; grid-template-rows: auto 1fr }
}

.panel {
  min-width: 0;
  padding: 0.9rem 1.1rem;
  border: 1px solid var(--border);
  border-radius: 14px;
  background: var(--panel);
}

.panel > header {
  display: flex;
  flex-wrap: wrap;
  align-items: center;
  justify-content: space-between;
  gap: 0.5rem 1rem;
  margin-bottom: 0.6rem;
}

.panel h2 { margin: 0; font-size: 1.15rem }

.foot { display: grid; grid-template-columns: repeat(auto-fit, minmax(min(18rem, 100%), 1fr)); gap: 1rem 2.5rem }
.foot > div { display: grid; align-content: start; gap: 0.5rem }

@media (width < 40rem) {
  .page { padding-inline: 0.5rem }
  .panel { padding-inline: 0.7rem }
  .masthead { padding-inline: 0.3rem }
}

/* A notice may quote a long word from a file. */
.toast { overflow-wrap: anywhere }

/* setbacks.stet gives its notices a button that isn't for pressing. */
.toast button:empty { display: none }
