@import "stet/look";

/* Glacier blue on cool grays. Red is kept for data at risk, and amber for a missing report. */
@palette { color: #0b6fa4; gray: cool }

/* Signing in */
.welcome {
  display: grid;
  grid-template-columns: repeat(auto-fit, minmax(min(20rem, 100%), 26rem));
  place-content: center;
  align-items: center;
  gap: 2rem 4rem;
  min-height: 100dvh;
  padding: 1.5rem;
  background: linear-gradient(170deg, #061a2e 30%, #0a4663 75%, #15807a);
}
.welcome > :first-child { color: #e8f4fb }
.welcome > :first-child svg { width: 3.5rem; height: 3.5rem; color: #7fe0d0 }
.welcome h1 { font-size: 2.25rem; line-height: 1.1 }
.welcome > :first-child p { font-size: 1.1rem; color: #bcd6e6 }
.sign-in { width: 100%; max-width: 24rem; margin-inline: auto }
.signed-out { visibility: hidden }
.sign-in-again { width: 26rem; border: 0; background: none; box-shadow: none }
.sign-in-again[open] { display: grid; gap: 1rem }
.sign-in-again > .row { order: -1 }
.sign-in-again::backdrop { background: var(--background) }
fieldset[name=code] { display: contents }

/* The frame */
.whoami { color: inherit; text-decoration: none; line-height: 1.15 }
.whoami small { display: block; color: var(--muted-foreground) }

/* Forms */
.form-dialog { width: 34rem }
.apart { margin-inline-end: auto }
.pair { display: grid; grid-template-columns: repeat(auto-fit, minmax(12rem, 1fr)); gap: 1rem }

/* The marks for passes */
.mark { display: inline-block; flex: none; box-sizing: border-box; width: 8px; height: 8px; border-radius: 50% }
.mark-critical { width: 9px; height: 9px; border-radius: 1px; rotate: 45deg; background: var(--destructive-fill) }
.mark-spare { border: 1.5px solid var(--input) }
.mark-unreported { width: 12px; height: 11px; border-radius: 0; background: var(--warning-mark); clip-path: polygon(50% 0, 100% 100%, 0 100%) }
.mark-worked { background: var(--success-mark) }
.mark-partial { border: 1.5px solid var(--success-mark); background: linear-gradient(90deg, var(--success-mark) 50%, transparent 50%) }
.mark-failed { width: 9px; height: 9px; border-radius: 0; background: var(--foreground); clip-path: polygon(15% 0, 50% 35%, 85% 0, 100% 15%, 65% 50%, 100% 85%, 85% 100%, 50% 65%, 15% 100%, 0 85%, 35% 50%, 0 15%) }
.pass-status .badge { gap: 0.45em; margin-inline-end: 0.25rem }

/* Tables of passes */
.count { color: var(--muted-foreground); font-variant-numeric: tabular-nums }
