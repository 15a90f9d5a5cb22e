@import "stet/look";

@palette { color: #a8432a; gray: warm }

:root {
  --radius: 10px;
  --font-size: 15px;
  --font-heading: "Iowan Old Style", Charter, "Palatino Linotype", Georgia, serif;
}

.person { display: inline-flex; align-items: center; gap: .6rem; color: inherit; text-decoration: none }
.address { display: block; font-weight: normal; white-space: normal; overflow-wrap: anywhere }
.message { max-width: 44rem; padding-inline-start: 1rem; border-inline-start: 3px solid var(--border); font: italic 1.1rem / 1.5 var(--font-heading); white-space: pre-line; overflow-wrap: anywhere }
.problem { display: grid; gap: 1rem; padding: 20vh 1.5rem; text-align: center }
.short-form { max-width: 28rem }
label input[role=combobox] { width: 100% }
.picker { display: grid; grid-template-columns: 1fr auto; gap: .4rem }
.picker .multi-select { grid-column: 1 / -1; max-height: 12rem; overflow-y: auto }

/* Each mark is a day, drawn as a leaf of a calendar. */
.day-marks { display: flex; flex-wrap: wrap; gap: .25em }
td .day-marks { width: 16rem }
.mark { flex: none; width: 1em; height: 1.1em; border: 1px solid var(--edge); border-top-width: .25em; border-radius: .2em; print-color-adjust: exact }
.mark.used { --edge: var(--primary-text); background: var(--primary-text) }
.mark.remaining { --edge: var(--primary-text); background: var(--selected) }
.mark.released { --edge: var(--success-mark); background: var(--success-soft) }
.mark.spare { border: 1px dashed var(--input) }

/* The calendar */
.beside { display: grid; grid-template-columns: repeat(auto-fit, minmax(min(100%, 24rem), 1fr)); align-items: start; gap: 1.5rem 2.5rem }
.month-stepper { min-width: 14.5rem; padding-inline-start: .5rem }
.month { display: grid; grid-template-columns: repeat(7, 1fr); gap: 4px; margin-top: .5rem; text-align: center }
.month > small { color: var(--muted-foreground) }
.month .day { display: grid; place-items: center; height: 2.5rem; border-radius: 8px; font-variant-numeric: tabular-nums }
.month button.day:enabled { background: var(--secondary) }
.month button.day:enabled:hover { background: var(--accent) }
.month button.day:enabled[aria-pressed=true] { background: var(--selected); box-shadow: inset 0 0 0 2px var(--primary-text); font-weight: 600 }
.month .day[aria-current] { font-weight: 700; text-decoration: underline; text-underline-offset: .25em }
.month .day.covered { background: var(--primary); color: var(--primary-foreground); opacity: 1; print-color-adjust: exact }
@media screen { .scrolling { max-height: 28rem } }

/* Payroll runs */
.sheet-preview { display: grid; grid-template-columns: minmax(0, 1fr); gap: .5rem; margin-top: 1.5rem }

/* The first screen */
.card.halves { display: grid; grid-template-columns: repeat(auto-fit, minmax(min(100%, 24rem), 1fr)); gap: 0; padding: 0; overflow: hidden }
.halves > * { padding: clamp(1rem, 3vw, 1.75rem); align-content: start }
.halves > :last-child { background: var(--muted) }
.halves h3 { font: 600 1.5rem / 1.2 var(--font-heading) }
.halves .avatar { font-family: var(--font-sans) }
.aside svg { flex: none }
.aside { display: flex; align-items: center; gap: .5rem; color: var(--muted-foreground); font-size: .9em }
.halves .day-marks { font-size: 1.6rem }
.available { font-size: 1.15rem }
.available strong { display: block; color: var(--primary-text); font: 600 3.5rem / 1.15 var(--font-heading) }
.leaves { display: flex; flex-wrap: wrap; gap: .5rem }
.leaf { width: 3rem; overflow: hidden; border: 1px solid var(--border); border-radius: 8px; background: var(--card); font: 600 1.25rem / 1.8 var(--font-heading); text-align: center }
.leaf small { display: block; background: var(--primary); color: var(--primary-foreground); font: .75rem / 1.6 var(--font-sans); print-color-adjust: exact }
.key { display: flex; flex-wrap: wrap; gap: .5rem 1.5rem; margin: 0 }
.key dt { display: flex; align-items: center; gap: .4rem; color: var(--muted-foreground); font-size: .9em }
.key dd { margin: 0; font: 600 1.6rem / 1.3 var(--font-heading) }
.offer-forms { display: grid; grid-template-columns: repeat(auto-fill, minmax(14rem, 1fr)); align-items: start; gap: 1rem 1.5rem }
.offer-forms form { display: grid; grid-template-columns: 1fr auto; align-items: end; gap: .5rem }
.offer-forms button { align-self: end }
.offer-forms button:not(.primary) { border: 1px solid var(--input) }
.offer-forms :is(.field-error, .form-error) { order: 1; grid-column: 1 / -1 }
.steps { display: grid; grid-template-columns: repeat(auto-fit, minmax(14rem, 1fr)); gap: 1rem 3rem; padding-inline-start: 1.25rem; color: var(--muted-foreground) }
.steps li { margin: 0 }
.steps strong { display: block; color: var(--foreground) }
.steps ::marker { color: var(--primary-text); font-weight: 600 }

/* Signing in */
.entrance { display: grid; grid-template-columns: 1fr 1fr; min-height: 100dvh }
.entrance > aside { display: grid; align-content: center; gap: 1.25rem; padding: clamp(1.5rem, 6vw, 6rem); background: #7c2f1c; color: #ffeee6; font-size: 1.1rem }
.entrance > main { place-self: center; width: min(100%, 27rem); padding: 1.5rem }
.entrance > aside > p { margin: 0 }
.wordmark { display: flex; align-items: center; gap: .5rem; font-weight: 600 }
.motto { font: clamp(1.6rem, 3.4vw, 3rem) / 1.15 var(--font-heading) }
@media (width < 48rem) {
  .entrance { grid-template: auto 1fr / 1fr }
  .entrance > main { align-self: start }
}
.sign-in { width: 100%; max-width: 24rem; margin-inline: auto }
.signed-out { visibility: hidden }
.sign-in-again { width: 26rem; border: 0; background: none; box-shadow: none }
.sign-in-again[open] { display: grid; gap: 1rem }
.sign-in-again > .row { order: -1 }
.sign-in-again::backdrop { background: var(--background) }
