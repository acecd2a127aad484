@import "stet/look";

@palette { color: #f6cf6b }

/* The page is always dark, since it's often read at 3 am beside a sleeping baby. */
:root {
  --radius: 10px;
  --font-heading: "Iowan Old Style", Charter, Georgia, "Liberation Serif", serif;
  --moon: #f6cf6b;
  --dusk: #10142b;
  --panel: #181d3a;
  --track: #222849;
  --unknown: #79809f;
}

.dark {
  --background: #10142b;
  --card: #181d3a;
  --popover: #181d3a;
  --muted: #222849;
  --secondary: #2a3157;
  --accent: #2a3157;
  --border: #2f3660;
  --input: #757ca3;
  --foreground: #eceefb;
  --muted-foreground: #a9afd0;
}

body {
  background: radial-gradient(70rem 30rem at 85% -8rem, #2a2c62, transparent) no-repeat var(--dusk);
}

.lane-0 { --lane: #f58f8b }
.lane-1 { --lane: #5fcfc0 }
.lane-2 { --lane: #a49bf7 }
.lane-3 { --lane: var(--moon) }

.page {
  max-width: 84rem;
  margin: 0 auto;
  padding: 0 clamp(0.6rem, 2.5vw, 2rem) 3rem;
  background: none;
}

.page > main { display: grid; grid-template-columns: minmax(0, 1fr); gap: 1rem }

.masthead { display: flex; flex-wrap: wrap; align-items: center; gap: 0.5rem; padding: 0.8rem 0 }
.masthead select { width: auto }

.wordmark { display: flex; align-items: center; gap: 0.5rem; margin: 0 auto 0 0; font-weight: 600 }
.wordmark svg { color: var(--moon) }

.panel {
  min-width: 0;
  padding: clamp(0.7rem, 2vw, 1.1rem);
  border: 1px solid var(--border);
  border-radius: 14px;
  background: var(--panel);
}

.panel h2 { margin: 0; font-size: 1.2rem; font-weight: 500 }
.panel hgroup p { margin: 0.1rem 0 0; color: var(--muted-foreground); font-size: 0.85rem }
.panel .scrolling { max-height: 22rem; margin: 0.7rem 0 0; overflow: auto }
.panel tr { --row-background: var(--panel) }
.panel th { background: var(--panel) }

/* A long name wraps as far as it has to, so that the figures stay on a phone's screen. */
#day-table .wrap { min-width: 0 }

.answer h1 { margin: 0; font-size: clamp(1.8rem, 4vw, 2.4rem); font-weight: 500; line-height: 1.15 }
.answer p { margin: 0.3rem 0 0; color: var(--muted-foreground); font-size: 1rem }

.board { display: grid; grid-template-columns: minmax(0, 1fr) 19.5rem; gap: 1rem }
.board > .stack { --gap: 1rem }
.board > .stack > :last-child { flex-grow: 1 }

.pair { display: grid; grid-template-columns: repeat(2, minmax(0, 1fr)); gap: 1rem }
.pair.uneven { grid-template-columns: minmax(0, 1fr) 22rem }

/* Any narrower, and the table of nights beside the list would turn into cards. */
@media (width < 80rem) {
  .pair.uneven { grid-template-columns: minmax(0, 1fr) }
}

@media (max-width: 60rem) {
  .board, .pair { grid-template-columns: minmax(0, 1fr) }
}

@media (max-width: 36rem) {
  .masthead select { order: 1; width: 100% }
}
