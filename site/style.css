@import "stet/look";

/* Glacier blue on cool grays. Red is kept for data at risk, and amber for a missing report. */
@palette { color: #0b6fa4; gray: cool }

/* Signing in */
.welcome {
  display: grid;
  grid-template-columns: repeat(auto-fit, minmax(min(20rem, 100%), 26rem));
  place-content: center;
  align-items: center;
  gap: 2rem 4rem;
  min-height: 100dvh;
  padding: 1.5rem;
  background: linear-gradient(170deg, #061a2e 30%, #0a4663 75%, #15807a);
}
.welcome > :first-child { color: #e8f4fb }
.welcome > :first-child svg { width: 3.5rem; height: 3.5rem; color: #7fe0d0 }
.welcome h1 { font-size: 2.25rem; line-height: 1.1 }
.welcome > :first-child p { font-size: 1.1rem; color: #bcd6e6 }
.sign-in { width: 100%; max-width: 24rem; margin-inline: auto }
.signed-out { visibility: hidden }
.sign-in-again { width: 26rem; border: 0; background: none; box-shadow: none }
.sign-in-again[open] { display: grid; gap: 1rem }
.sign-in-again > .row { order: -1 }
.sign-in-again::backdrop { background: var(--background) }

/* The frame */
.whoami { color: inherit; text-decoration: none; line-height: 1.15 }
.whoami small { display: block; color: var(--muted-foreground) }

/* Forms */
.form-dialog { width: 34rem }
.schedule { min-height: 9rem; max-height: 40dvh; font-family: ui-monospace, monospace }
.shorten { padding-top: 1rem; border-top: 1px solid var(--border) }
.apart { margin-inline-end: auto }
.pair { display: grid; grid-template-columns: repeat(auto-fit, minmax(12rem, 1fr)); gap: 1rem }

/* The marks for passes */
.mark { display: inline-block; flex: none; box-sizing: border-box; width: 8px; height: 8px; border-radius: 50% }
.mark-critical { width: 9px; height: 9px; border-radius: 1px; rotate: 45deg; background: var(--destructive-fill) }
.mark-spare { border: 1.5px solid var(--input) }
.mark-closed { width: 10px; height: 4px; border-radius: 1px; background: var(--muted-foreground) }
.mark-unreported { width: 12px; height: 11px; border-radius: 0; background: var(--warning-mark); clip-path: polygon(50% 0, 100% 100%, 0 100%) }
.mark-worked { background: var(--success-mark) }
.mark-partial { border: 1.5px solid var(--success-mark); background: linear-gradient(90deg, var(--success-mark) 50%, transparent 50%) }
.mark-failed { width: 9px; height: 9px; border-radius: 0; background: var(--foreground); clip-path: polygon(15% 0, 50% 35%, 85% 0, 100% 15%, 65% 50%, 100% 85%, 85% 100%, 50% 65%, 15% 100%, 0 85%, 35% 50%, 0 15%) }
.pass-status .badge { gap: 0.45em; margin-inline-end: 0.25rem }
.shortened { display: block; margin-top: 0.25rem; white-space: normal }

/* Tables */
:is(.passes, .figures, .closures) :is(th, td):first-child { text-align: start }
.passes th:first-child button { flex-direction: row }
.passes .starts .badge { margin-inline-start: 0.25rem }
.row-buttons { display: flex; justify-content: end; gap: 0.4rem }
.person-buttons { display: flex; flex-wrap: wrap; gap: 0.4rem }
.count { color: var(--muted-foreground); font-variant-numeric: tabular-nums }

/* Closures */
.closures :is(th, td):nth-child(2) { text-align: start }
.closures th:nth-child(-n + 2) button { flex-direction: row }
@media (width >= 64rem) {
  .closures td { padding-block: 0.55rem; vertical-align: baseline }
  .closures .cost { min-width: 19rem }
}
.cost p, .trial p { margin: 0 }
.cost p { font-weight: 600 }
.cost ol { max-height: 12rem; margin: 0; padding: 0; overflow-y: auto; list-style: none; white-space: normal; overflow-wrap: anywhere }
.cost li { margin: 0.15rem 0 0 }
.trial { min-height: 2.75rem; padding: 0.75rem; border-radius: var(--radius); background: var(--muted) }

/* Charts */
.chart { position: relative; display: grid; grid-template-rows: var(--chart-height, 5rem) 1.25rem; min-width: 0 }
.chart svg { width: 100%; height: 100%; overflow: visible; border-bottom: 1px solid var(--border) }
.chart svg * { vector-effect: non-scaling-stroke }
.chart polyline { fill: none; stroke: var(--chart-1); stroke-width: 2; stroke-linejoin: round }
.chart .future { stroke-width: 1.25 }
.chart .missed { stroke: var(--destructive); stroke-width: 1.5; stroke-dasharray: 5 3 }
.chart .ceiling { stroke: var(--input); stroke-width: 1; stroke-dasharray: 2 3 }
.chart .midnight { stroke: var(--border) }
.chart .now { stroke: var(--foreground); stroke-width: 1.25 }
.chart .closure { fill: var(--muted-foreground); stroke: var(--muted-foreground); opacity: 0.22 }
.past-area { fill: var(--chart-1); opacity: 0.3 }
.future-area { fill: var(--chart-1); opacity: 0.1 }
.overflow { fill: var(--destructive-fill); opacity: 0.38 }
.readout { position: absolute; inset-block: 0 1.25rem; border-left: 1px solid var(--muted-foreground); pointer-events: none }
.readout span { position: absolute; top: 0.25rem; left: 0.3rem; padding: 0.1rem 0.45rem; border-radius: 4px; font-size: 0.75rem; white-space: nowrap; color: var(--background); background: var(--foreground) }
.readout.flipped span { left: auto; right: 0.3rem }
.lane, .axis { position: relative }
.lane { container-type: inline-size }
.pass-mark { position: absolute; top: 2px; translate: -50%; pointer-events: none }
.pass-mark > * { display: grid; place-items: center; width: 14px; height: 18px; min-height: 0; padding: 0; border-radius: 4px }
/* The part that takes the pointer. Chromium tests a whole pixel to the pointer's right, so this is half a pixel over. */
.pass-mark > ::after { content: ""; position: absolute; inset-block: 0; left: max(0px, 50% + 0.5px - var(--reach-left)); right: max(0px, 50% - 0.5px - var(--reach-right)); pointer-events: auto }
.pass-mark button:hover { background: var(--accent) }
.pass-mark:has(.mark-critical, .mark-unreported) { z-index: 1 }
.axis { height: 2.4rem; font-size: 0.75rem; color: var(--muted-foreground); white-space: nowrap }
.axis > * { position: absolute; bottom: 0 }
.axis span { padding-left: 0.3rem; border-left: 1px solid var(--border) }
.axis b { bottom: 1.2rem; translate: -50%; padding-inline: 0.45rem; border-radius: 1rem; color: var(--background); background: var(--foreground) }
.legend { display: flex; flex-wrap: wrap; gap: 0.35rem 1rem; margin: 0; padding: 0; list-style: none; font-size: 0.8rem; color: var(--muted-foreground) }
.legend li { display: flex; align-items: center; gap: 0.4rem; margin: 0 }
.swatch { width: 1rem; height: 0.65rem }
.swatch-past { border-top: 2px solid var(--chart-1); background: color-mix(in srgb, var(--chart-1) 30%, transparent) }
.swatch-future { border-top: 1px solid var(--chart-1); background: color-mix(in srgb, var(--chart-1) 10%, transparent) }
.swatch-missed { height: 0; border-top: 2px dashed var(--destructive) }
.swatch-closure { background: color-mix(in srgb, var(--muted-foreground) 22%, transparent) }
.swatch-overflow { background: color-mix(in srgb, var(--destructive-fill) 38%, transparent) }

/* The board */
.announcement p { margin: 0; overflow-wrap: anywhere }
.ranking ol { margin: 0 0 0.9rem; padding: 0; list-style: none }
.standing { display: grid; grid-template-columns: 14.5rem minmax(0, 1fr); gap: 0.5rem 1rem; align-items: center; margin: 0; padding-block: 0.9rem 0.6rem; border-bottom: 1px solid var(--border) }
.standing.heading { align-items: end; padding-block: 0 0.4rem }
.summary { position: relative; padding-inline-start: 1.75rem; font-size: 0.85rem; overflow-wrap: anywhere }
.summary > * { margin: 0 }
.summary h3 { font-size: 1rem; line-height: 1.5rem }
.summary h3 a { color: var(--primary-text); text-decoration: none }
.summary h3 a:hover { text-decoration: underline }
.rank { position: absolute; inset-inline-start: 0; font-size: 1rem; line-height: 1.5rem; font-weight: 600; color: var(--muted-foreground) }
.summary .verdict { margin-top: 0.35rem; font-size: 0.95rem; font-weight: 600 }

/* One satellite */
.scaled { --chart-height: 15rem; display: grid; grid-template-columns: auto minmax(0, 1fr); gap: 0.4rem 0.5rem }
.scaled .axis { grid-column: 2 }
.scale { display: grid; align-content: space-between; height: calc(var(--chart-height) + 1rem); margin-top: -0.5rem; font-size: 0.75rem; line-height: 1rem; text-align: end; color: var(--muted-foreground) }
.what-if { padding-top: 1rem; border-top: 1px solid var(--border) }
.what-if select { width: auto }

/* Phones */
@media (width < 44rem) {
  .standing { grid-template-columns: minmax(0, 1fr) }
  .stats dt + dd { font-size: 1.35rem }
  .axis { font-size: 0.68rem }
  .scaled { --chart-height: 11rem }
  .passes .pass-status > .muted { display: block }
  [role=tablist] { gap: 0.6rem; font-size: 0.85rem }
}
