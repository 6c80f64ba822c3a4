@import "stet/look";

@palette { color: #ffc94d; gray: cool }

:root { --radius: 0.6rem; color-scheme: dark; }
body { background: #11152a; }

.game {
  --line: 1px solid #ffffff1c;
  display: grid;
  grid-template: auto minmax(0, 1fr) / minmax(0, 1fr) 21rem;
  height: 100dvh;
  background: #11152a;
}

.game > header {
  display: flex;
  flex-wrap: wrap;
  grid-column: 1 / -1;
  gap: 0.4rem 1rem;
  align-items: center;
  padding: 0.5rem 1rem;
  border-bottom: var(--line);
}

h1 { margin: 0 auto 0 0; font-size: 1.3rem; color: #ffc94d; }
h1 span { font-size: 1rem; font-weight: 400; color: #c5cbe6; }

@media (max-width: 760px) {
  .game { grid-template: auto min(112vw, 58dvh) auto / minmax(0, 1fr); height: auto; }
}
