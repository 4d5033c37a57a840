@import "stet/look";

/* Glacier blue on cool grays. Red is kept for data at risk, and amber for a missing report. */
@palette { color: #0b6fa4; gray: cool }

/* Signing in */
.welcome {
  display: grid;
  grid-template-columns: repeat(auto-fit, minmax(min(20rem, 100%), 26rem));
  place-content: center;
  align-items: center;
  gap: 2rem 4rem;
  min-height: 100dvh;
  padding: 1.5rem;
  background: linear-gradient(170deg, #061a2e 30%, #0a4663 75%, #15807a);
}
.welcome > :first-child { color: #e8f4fb }
.welcome > :first-child svg { width: 3.5rem; height: 3.5rem; color: #7fe0d0 }
.welcome h1 { font-size: 2.25rem; line-height: 1.1 }
.welcome > :first-child p { font-size: 1.1rem; color: #bcd6e6 }
.sign-in { width: 100%; max-width: 24rem; margin-inline: auto }
.signed-out { visibility: hidden }
.sign-in-again { width: 26rem; border: 0; background: none; box-shadow: none }
.sign-in-again[open] { display: grid; gap: 1rem }
.sign-in-again > .row { order: -1 }
.sign-in-again::backdrop { background: var(--background) }
fieldset[name=code] { display: contents }

/* The frame */
.whoami { color: inherit; text-decoration: none; line-height: 1.15 }
.whoami small { display: block; color: var(--muted-foreground) }

/* Forms */
.form-dialog { width: 34rem }
.pair { display: grid; grid-template-columns: repeat(auto-fit, minmax(12rem, 1fr)); gap: 1rem }
