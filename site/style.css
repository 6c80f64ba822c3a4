@import "stet/look";

@palette { color: #ffc94d; gray: cool }

:root {
  color-scheme: dark;
  --radius: 0.6rem;
  --gold: #ffc94d;
  --safe: #6ff0a8;
  --too-fast: #ff6b6b;
  --soft: #c5cbe6;
  --faint: #9aa2c6;
  --raised: #191e3a;
  --line: 1px solid #ffffff1c;
}

/* The game is always dark, and tints the look's grays to match its sky. */
.game {
  --background: #11152a;
  --card: #191e3a;
  --popover: #191e3a;
  --muted: #232949;
  --secondary: #232949;
  --input: #7780b3;
  --accent: #2b3258;
  background: var(--background);
  display: grid;
  grid-template: auto minmax(0, 1fr) / minmax(0, 1fr) 21rem;
  height: 100dvh;
}

.game > header {
  display: flex;
  flex-wrap: wrap;
  grid-column: 1 / -1;
  gap: 0.4rem 1rem;
  align-items: center;
  padding: 0.5rem 1rem;
  border-bottom: var(--line);
}

h1 { margin: 0 auto 0 0; font-size: 1.3rem; color: var(--gold); }
h1 span { font-size: 1rem; font-weight: 400; color: var(--soft); }
.tools { display: flex; }

@media (max-width: 760px) {
  .game { grid-template: auto min(112vw, 58dvh) auto / minmax(0, 1fr); height: auto; min-height: 100dvh; }
  .game > header { gap: 0; padding: 0.2rem 0.6rem 0.4rem; }
  h1 span { font-size: 0.8rem; }
}
