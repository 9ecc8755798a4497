@import "stet/look";

/* The build works out the page's colors from this one, which is the blue of cold water. */
@palette { color: #0b6aa2; gray: cool }

/* Signing in */
.welcome { display: grid; grid-template-columns: repeat(auto-fit, minmax(min(20rem, 100%), 1fr)); gap: 3rem; place-content: center; align-items: center; min-height: 100dvh; max-width: 58rem; margin-inline: auto; padding: 1.5rem }
.welcome .pitch svg { width: 3rem; height: 3rem; color: var(--primary-text) }
.welcome .pitch h1 { font-size: 2.25rem; line-height: 1.15 }
.welcome .pitch p { font-size: 1.1rem }
.sign-in { width: 100%; max-width: 24rem; margin-inline: auto }
.signed-out { visibility: hidden }
.sign-in-again { width: 26rem; border: 0; background: none; box-shadow: none }
.sign-in-again[open] { display: grid; gap: 1rem }
.sign-in-again > .row { order: -1 }
.sign-in-again::backdrop { background: var(--background) }

/* The frame */
.account { color: inherit; text-decoration: none }
main > .stats { margin-block: 1.5rem }
hgroup .badge { margin-inline-start: .25rem }
.badge.mark { margin-inline-start: .5rem }
.list small.warning { color: var(--warning) }
.month { --gap: .25rem; margin-top: 2.25rem }
.month h2 { margin-inline-end: .5rem }

/* A brand's color. Each element sets its own --hue. */
.brand-name { font-weight: 550 }
.brand-name::before { content: ""; display: inline-block; width: .7em; height: .7em; margin-inline-end: .5em; border-radius: 3px; background: oklch(.68 .14 var(--hue)) }

/* The open days. A card's link covers all of it. */
.day-cards { display: grid; grid-template-columns: repeat(auto-fill, minmax(min(20rem, 100%), 1fr)); gap: 1rem; padding: 0; list-style: none }
.day-cards > li { position: relative; --gap: .75rem }
.day-cards > li:hover { border-color: var(--ring) }
.day-cards .next { padding-top: .75rem; border-top: 1px solid var(--border); font-weight: 550 }
.day-cards h2 { font-size: 1.05rem }
.day-cards h2 a { color: inherit; text-decoration: none }
.day-cards h2 a::after { content: ""; position: absolute; inset: 0 }

/* One day */
.day-columns { display: grid; grid-template-columns: minmax(0, 1fr); gap: 2.5rem; align-items: start; margin-top: 2.25rem }
.day-columns .stack { --gap: .75rem }
.day-columns .stack > * { margin-block: 0 }
@media (min-width: 68rem) { .day-columns { grid-template-columns: minmax(0, 2fr) minmax(0, 3fr) } .day-columns.even { grid-template-columns: repeat(2, minmax(0, 1fr)) } }
.day-columns .stack > .later { margin-top: 1.5rem }
.next-step { display: flex; flex-wrap: wrap; align-items: center; justify-content: space-between; gap: .5rem 1rem; min-height: 3.25rem; padding: .625rem 1rem; border-radius: var(--radius); background: var(--selected); font-weight: 550 }
.next-step > p { max-width: none; margin: 0 }
.next-step.urgent { background: var(--warning-soft) }
:is(.sent, .to-do) .number { min-width: 4.5rem; text-align: end }
.to-do { margin-block: .25rem -.5rem }
.to-do .statuses { display: grid; justify-items: end; gap: .25rem }
.timeline { display: grid; gap: .375rem; padding: 0; list-style: none }
.timeline > li { padding: .375rem .5rem; border: 1px solid var(--border); border-radius: var(--radius) }
.timeline > li:has(.cleaning) { border-color: transparent; background: var(--selected) }
.step { display: flex; flex: 1; align-items: center; min-width: 0 }
.step > div { flex: 1; min-width: 0; padding-inline: .25rem .5rem; overflow-wrap: anywhere }
.step .run { display: grid }
.step .run .step-name { font-weight: 550 }
.step .brand-name { font-weight: normal }
.step .cleaning { display: flex; flex-wrap: wrap; align-items: center; gap: 0 .5rem; color: var(--primary-text) }
.step .note { flex-basis: 100%; color: var(--foreground) }
.add-step { display: grid; grid-template-columns: minmax(0, 5fr) minmax(0, 6fr) 7.5rem; gap: .5rem; align-items: start }
.add-step :is(select, input, button) { width: 100% }
.add-step .note { grid-column: 1 / 3 }
.add-step .form-error { grid-column: 1 / -1 }
.day-columns .alert { max-width: none }
.cost input { min-width: 0; font-variant-numeric: tabular-nums }
.stand-alone { display: grid; grid-template-columns: 7rem auto; justify-content: end; align-items: center; gap: .375rem; padding-block: .25rem; white-space: normal }
.stand-alone > :nth-child(n + 3) { grid-column: 1 / -1 }
.stand-alone .field-error { display: block; width: 11rem; text-align: start }
.stand-alone input { text-align: end }

/* Bars */
.chart { display: grid; gap: .375rem; margin: 0 }
.chart p { max-width: none; margin: 0 }
.chart .bar + p { margin-top: .625rem }
.bar { display: flex; margin: 0; height: 2rem; overflow: hidden; border-radius: var(--radius); background: var(--secondary); print-color-adjust: exact }
.bar > div { container-type: inline-size; display: flex; align-items: center; overflow: hidden; color: #10151a; background: oklch(.8 .1 var(--hue)); box-shadow: inset -2px 0 var(--background) }
.bar > div > span { overflow: hidden; padding-inline: .5rem; font-size: .8rem; font-weight: 550; white-space: nowrap; text-overflow: ellipsis }
@container (max-width: 2.75rem) { .bar > div > span { display: none } }
.bar > .factory { background: repeating-linear-gradient(135deg, #d5dbe1 0 6px, #b9c2cb 6px 12px) }
.bar > .paid { color: var(--primary-foreground); background: var(--primary) }
.bar > .saved { background: oklch(.85 .11 155); box-shadow: none }

/* A statement */
.workings > li:last-child { font-weight: 650 }
.workings small { font-weight: normal; white-space: normal }
.workings > li:has(+ .notes) { border-bottom: 0 }
.workings > .notes { padding-top: 0; border-top: 0 }
.notes > ul { display: grid; flex: 1; gap: .5rem; min-width: 0; margin: 0; padding: 0; padding-inline-start: .75rem; border-inline-start: 2px solid var(--border); list-style: none }
.notes li { display: flex; flex-wrap: wrap; gap: 0 .5rem; margin: 0 }
.notes small { flex-basis: 100%; overflow-wrap: anywhere }
.history { padding: 0 0 0 .25rem; list-style: none }
.history > li { position: relative; margin: 0; padding: 0 0 1rem 1.125rem; border-inline-start: 2px solid var(--border) }
.history > li:last-child { padding-bottom: .25rem; border-color: transparent }
.history > li::before { content: ""; position: absolute; inset: .3rem auto auto -6px; width: 10px; height: 10px; border-radius: 50%; background: var(--ring) }
.history .act { display: inline; margin-inline-end: .5rem }
.history small { display: inline-block }
.history + form, .reason { max-width: none }
:is(.history + form, .reason) > footer { margin: 0; padding: 0; border: 0 }
.message { width: fit-content; margin: .375rem 0 0; padding: .5rem .75rem; border-radius: var(--radius); background: var(--secondary); white-space: pre-wrap; overflow-wrap: anywhere }
.message.reply { background: var(--selected) }
@media print { main form:not(.stand-alone, .reason), .next-step button, main > header :is(button, .button) { display: none } }
