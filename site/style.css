@import "stet/look";

/* Ink on warm paper. Amber and red are kept for matters that need attention. */
@palette { color: #27496d; gray: warm }

:root {
  --radius: 6px;
  --font-size: 15px;
  --font-heading: "Iowan Old Style", Charter, "Palatino Linotype", Georgia, serif;
}

:root:has(:modal) { overflow: hidden }
h1, h2, .brand { font-family: var(--font-heading) }
h2 { font-size: 1.25rem }
.roomy { --column-width: 20rem }
main { overflow-wrap: anywhere }
.me { display: flex; align-items: center; gap: 0.5rem; color: inherit; text-decoration: none }

/* Signing in */
.lobby { width: 100%; max-width: 26rem; margin-inline: auto; padding: 10vh 1rem 2rem }
.sign-in { width: 100%; max-width: 24rem; margin-inline: auto }
.sign-in svg { width: 2rem; height: 2rem; color: var(--primary-text) }
.signed-out { visibility: hidden }
.sign-in-again { width: 26rem; border: 0; background: none; box-shadow: none }
.sign-in-again[open] { display: grid; gap: 1rem }
.sign-in-again > .row { order: -1 }
.sign-in-again::backdrop { background: var(--background) }

/* Forms */
.opening { width: 100%; max-width: 38rem; margin-inline: auto }
form.card { align-content: start }
.pair { display: grid; grid-template-columns: repeat(auto-fit, minmax(9rem, 1fr)); gap: 1rem; align-items: start }
.hint, .last-step { font-size: 0.875rem; color: var(--muted-foreground) }
.hint { margin-block: -0.75rem 0 }
.form-dialog form > :is(.muted, .alert, .last-step) { margin-block: 0 }
.last-step button { font: inherit }
form hr, form h1, .form-dialog > :is(h2, hgroup, form) { margin-block: 0 }
form > [role=status]:empty { display: none }
.field-with-choices { display: grid; gap: 0.5rem }
.row:has(> .choice) { --gap: 0.375rem }
.choices { margin-block-start: -0.5rem }
.choice { min-height: 1.75rem; padding: 0 0.7rem; border-radius: 1rem; font-size: 0.8125rem; font-weight: 400 }
.form-dialog { width: 38rem }
.form-dialog[open] { display: grid; gap: 1.25rem; overflow-wrap: anywhere }
.form-dialog hgroup h2 { margin-block-start: 0.375rem }
form > [role=status] > .alert + .alert { margin-block-start: 0.5rem }
.outcome textarea { min-height: 0 }
.outcome { grid-template-columns: 1fr }
@media (width > 36rem) { .outcome { grid-template-columns: 1fr 10rem } }

/* The finish form can be taller than the window, so its buttons stay along the bottom. So do its
   warnings, if there's room, since nobody has to scroll past them to reach the buttons. */
.form-dialog:has(.finishing) { --footer-height: 4rem; padding-block-end: 0; scroll-padding-block-end: var(--footer-height) }
.finishing { gap: 0.75rem }
.finishing .choices { margin-block-start: -0.25rem }
.finishing .alert { padding: 0.5rem 0.75rem; font-size: 0.875rem }
.finishing > footer { position: sticky; inset-block-end: 0; align-items: center; min-height: var(--footer-height); margin: 0 -0.375rem; padding: 0.5rem 0.375rem; background: var(--popover) }
.finishing > footer ~ * { margin-block: 0 1rem }  /* a refusal */

@media (width <= 36rem) {
  .form-dialog:has(.finishing) { gap: 0.75rem; padding: 1rem 1rem 0 }
  .finishing, .finishing .outcome { gap: 0.5rem }
  .finishing .alert { font-size: 0.8125rem }
}

@media (height > 40rem) {
  .form-dialog:has(.finishing .warning) { scroll-padding-block-end: 13rem }
  .form-dialog:has(.finishing .still-pending) { scroll-padding-block-end: 19rem }
  .finishing > [role=status]:has(.warning), .finishing > .too-late { position: sticky; inset-block-end: var(--footer-height) }
  .finishing > [role=status]:has(.warning) { margin: -0.375rem; padding: 0.375rem; background: var(--popover) }
  .finishing > [role=status]:has(~ .too-late) { position: static }
}

/* While a save is under way, news that the step has gone may be of that very save. */
form[aria-busy=true] .too-late { display: none }

/* A matter */
.step-buttons { margin-block-start: auto }
.written { white-space: pre-line }
.eyebrow { font: 600 0.75rem var(--font-sans); letter-spacing: 0.06em; text-transform: uppercase; color: var(--muted-foreground) }
#next-step .task { font: 1.5rem/1.25 var(--font-heading) }
.outlook, .standing { font-weight: 500 }
.standing, .date { white-space: nowrap }
.standing[data-standing=on_track] { font-weight: 400; color: var(--muted-foreground) }
:is(.outlook, .standing)[data-standing=planned_too_late] { color: var(--warning) }
:is(.outlook, .standing)[data-standing=over_limit] { color: var(--destructive) }
.backdate { width: fit-content; font-size: 0.875rem }
.facts { display: grid; gap: 0.25rem }
.facts > div { display: flex; align-items: baseline; justify-content: space-between; gap: 1rem }
.facts dt { color: var(--muted-foreground); font-weight: 400 }

/* Today */
.summary a { color: inherit; white-space: nowrap }
.compact, .desk > section { scroll-margin-block-start: 4.5rem }  /* clear of the top bar */
.desk { display: grid; gap: 2rem 3rem; align-items: start }
.desk > section { display: grid; gap: 0.75rem; min-width: 0; margin: 0; padding: 0; border: 0 }
.desk header { display: flex; align-items: center; justify-content: space-between; gap: 1rem; min-height: 2.25rem }
.desk p, .desk header { margin: 0 }
.desk .empty { max-width: none; padding: 2rem 1rem; border: 1px dashed var(--border); border-radius: 0.625rem }
.setup { max-width: none; margin-block-end: 1.5rem }
.setup :is(p, ul, li) { margin-block: 0 }
.desk ul:not(:has(li)) { display: none }
.steps { display: block; margin: 0; padding: 0; list-style: none }
.step-row { display: flex; flex-wrap: wrap; align-items: center; gap: 0.5rem; margin: 0; padding: 0.875rem 1rem }
.step-row + .step-row { border-block-start: 1px solid var(--border) }
.step-row .what { flex: 1 1 17rem; min-width: 0 }
.step-row .task { font-weight: 600 }
.step-row small { color: var(--muted-foreground) }
.step-row .actions { margin-inline-start: auto }
.actions { --gap: 0.25rem; flex: none }
.done { display: grid; gap: 0.75rem; margin: 0; padding: 0; list-style: none }
.done li { display: flex; gap: 0.625rem; margin: 0 }
.done svg { flex: none; margin-block-start: 0.2rem; color: var(--success) }
.done small { display: block; color: var(--muted-foreground) }
#too-quiet ul { --gap: 0.75rem; margin: 0; padding: 0; list-style: none }
.quiet-row { display: grid; gap: 0.75rem; margin: 0; padding: 1rem }
.quiet-row a { font-weight: 600; color: inherit; text-decoration: none }
.quiet-row a:hover { text-decoration: underline }
.quiet-row .plan { display: flex; align-items: center; justify-content: space-between; gap: 1rem }
.quiet-row .plan small { display: block; color: var(--muted-foreground) }
.quiet-row button { flex: none }

@media (width > 56rem) {
  .desk { grid-template: auto auto 1fr / minmax(0, 1fr) 23rem }
  #too-quiet { grid-area: 1 / 2 / span 3 }
}

/* Deadlines */
main > .docket { margin-block: 0 2rem; padding: 0; border: 0 }
.docket > h2 { margin-block: 0 0.75rem; break-after: avoid }
.deadlines { display: block; margin: 0; padding: 0; list-style: none }
.deadlines > li { display: flex; flex-wrap: wrap; align-items: center; gap: 0.375rem 1rem; max-width: none; margin: 0; padding: 0.75rem 1rem; break-inside: avoid }
.deadlines > li + li { border-block-start: 1px solid var(--border) }
.deadlines .what { flex: 1 1 17rem; min-width: 0 }
.deadlines .wording { margin: 0; font-weight: 600 }
.deadlines .settled .wording { font-weight: 400; color: var(--muted-foreground) }
.deadlines .actions { margin-inline-start: auto }
.deadlines small { display: block; color: var(--muted-foreground) }
.deadlines .comes-first { font-weight: 500; color: var(--warning) }
.deadlines .when { display: flex; flex-wrap: wrap; align-items: center; gap: 0.25rem 0.75rem }

@media (width > 40rem) {
  .deadlines .when { min-width: 14.5rem }
  .deadlines .when .date { min-width: 6rem }
}

/* On Today they have to leave room for the steps. A row is one line where that fits. */
main > .compact { margin-block-end: 1.25rem }
.compact > h2 { margin-block-end: 0.5rem }
.compact .deadlines > li { gap: 0 0.75rem; padding: 0.375rem 1rem }
.compact .what { display: flex; flex-wrap: wrap; align-items: baseline; column-gap: 0.75rem }

@media (width <= 40rem) {
  .compact .deadlines > li { padding-inline: 0.75rem; font-size: 0.9rem }
  .compact .what { display: contents }
  .compact .wording { flex: auto }
  .compact .when { column-gap: 0.5rem }
  .compact small { order: 1; width: 100%; font-size: 0.8125rem; line-height: 1.35 }
}

@media print {
  .shell > header > .row { display: none }
  .deadlines { border: 0; background: none; box-shadow: none; break-inside: auto }
  .deadlines > li { padding: 0.5rem 0 }
  .deadlines a { color: inherit; text-decoration: none }
}

/* The table of matters */
.wraps { min-width: 11rem; white-space: normal }

/* The office */
.people > li { flex-wrap: wrap; align-items: center }
.people > li > div:first-of-type { flex: 1 1 14rem }
