@import "stet/look";

/* Embers on paper. The text is a little large, since many of the speakers are old. */
@palette { color: #a8481f; gray: warm }

:root {
  --font-size: 16px;
  --font-heading: "Iowan Old Style", "Palatino Linotype", Palatino, Georgia, "Liberation Serif", serif;
}

h1 { font-size: 2.1rem; letter-spacing: -0.01em }
h2 { font-family: var(--font-heading); font-size: 1.45rem }
main section { border-top: 1px solid var(--border); padding-top: 1.25rem }

/* The frame */
.brand { font-family: var(--font-heading); font-size: 1.15rem; line-height: 1.15; white-space: normal; text-wrap: balance }
nav a { position: relative }
nav .count {
  margin-inline-start: auto; min-width: 1.3rem; padding-inline: 0.3rem; border-radius: 1rem;
  font-size: 0.8rem; font-weight: 600; line-height: 1.3rem; text-align: center;
  color: var(--primary-foreground); background: var(--primary);
}
@media (width < 48rem) {
  nav .count { position: absolute; top: 0.1rem; inset-inline-start: 55% }
}
/* A coordinator's eight links run together in a phone's one row. What's above them makes room. */
@media screen and (width < 34rem) {
  nav.two-rows { display: grid; grid-template: 1fr 1fr / repeat(4, 1fr); gap: 0; height: var(--two-rows) }
  :root:has(.two-rows) { --two-rows: calc(6.25rem + env(safe-area-inset-bottom)); scroll-padding-bottom: var(--two-rows) }
  header:has(> .two-rows) + main { margin-bottom: 2.75rem }
  .toasts, #notices { margin-bottom: var(--two-rows, 0) }
}
.me > a { display: flex; align-items: center; gap: 0.5rem; min-width: 0; color: inherit; text-decoration: none }

/* Parts that several screens use */
.list > li { align-items: center }
.list > li > * { align-self: center }
.list small { white-space: normal }
.named { display: flex; flex: 1 1 12rem; align-items: center; gap: 0.75rem; min-width: 0 }
.named > div { display: grid; min-width: 0; overflow-wrap: anywhere }
.named strong { font-weight: 600 }
.who { display: flex; flex-wrap: wrap; align-items: baseline; column-gap: 0.5rem }
.address { font-family: ui-monospace, monospace; font-size: 0.8rem; overflow-wrap: anywhere }
/* A name can close a `bdi` with U+2069, and reverse what follows. It can't get out of a box. */
.name { display: inline-block; max-width: 100%; overflow-wrap: anywhere }
.named small { color: var(--muted-foreground) }
.line { display: block }
.learners h3 { margin: 0; font-size: 1rem; color: var(--muted-foreground) }
.stats { padding-bottom: 1rem }
.prose { max-width: 44rem; white-space: pre-line; overflow-wrap: anywhere }
/* `dir="auto"` goes by the first line alone. This lets each line go by its own first letter. */
.prose[dir=auto], .picker [role=option] { unicode-bidi: plaintext }
/* A title that runs from the right stays above the English line that goes with it. */
h1[dir], h2[dir] { width: fit-content }
a.title { color: inherit; font-weight: 600; text-decoration: none }
a.title:hover { text-decoration: underline }
.picker { max-width: 32rem }
.picker input { width: 100% }
.match { display: grid; grid-template-columns: minmax(0, 1fr); padding-block: 0.25rem; white-space: normal }
.match .address { font-size: 0.9rem }
.match small { overflow: hidden; white-space: nowrap; text-overflow: ellipsis; color: var(--muted-foreground) }

/* The first screen */
.prompt { flex-wrap: nowrap; padding-block: 0.6rem; border-inline-start: 4px solid var(--primary) }
.prompt a { flex: none }
.prompt + .stats, .columns + .stats { margin-top: 2rem }
.first-step { display: grid; gap: 0.35rem; color: inherit; text-decoration: none }
.first-step:hover { border-color: var(--primary) }
.first-step svg { width: 1.75rem; height: 1.75rem; color: var(--primary-text) }
.first-step strong { font-family: var(--font-heading); font-size: 1.3rem }

/* Rarity */
.voices { display: inline-flex; flex-wrap: wrap; align-items: center; gap: 0.25rem 0.6rem; --dot: 0.8rem }
.voices small { color: var(--muted-foreground) }
.dots { display: inline-flex; flex-wrap: wrap; gap: calc(var(--dot) / 4); max-width: calc(var(--dot) * 15) }
.dots i { width: var(--dot); height: var(--dot); border: 2px solid var(--primary-text); border-radius: 50% }
.dots .teacher { background: var(--primary-text) }
td .voices { flex-direction: column; align-items: start; padding-block: 0.3rem }
.tally .voices { --dot: 1.6rem; gap: 0.5rem 1rem }
.tally .voices small { font-size: 1.1rem; color: inherit }

/* Learning */
.choices { display: grid; grid-template-columns: repeat(auto-fill, minmax(min(17rem, 100%), 1fr)); gap: 0.75rem }
label.choice { display: flex; align-items: start; gap: 0.75rem; padding: 1rem; font-size: 1rem; font-weight: normal; cursor: pointer }
.choice:has(:checked) { border-color: var(--primary); background: color-mix(in oklab, var(--primary) 7%, var(--card)) }
.choice input { flex: none; width: 1.25rem; height: 1.25rem; margin-top: 0.15rem }
.choice > span { display: flex; flex-direction: column; align-items: start; align-self: stretch; gap: 0.35rem; min-width: 0; overflow-wrap: anywhere }
.choice strong { font-family: var(--font-heading); font-size: 1.15rem; line-height: 1.3 }
.choice .voices { margin-top: auto; padding-top: 0.25rem }

/* Teaching */
.places { display: flex; flex-wrap: wrap; align-items: center; gap: 0.75rem; max-width: none }
.places > button { align-self: center }
.places > :first-child { flex: 1 1 18rem }
.places label { font-size: 1rem; font-weight: 600 }
.places input { width: 5.5rem }

.request { border-inline-start: 4px solid var(--primary) }
.request > .named { flex: none }
.request button { min-width: 7rem; min-height: 2.75rem }

/* Suggestions */
.suggested { padding-bottom: 0.5rem }
.suggested > .list { margin-top: 0.25rem }
.suggested > header > div { flex: 1 1 16rem }
.suggested h2 { margin: 0; font-size: 1.35rem }
.suggested li { flex-wrap: wrap }
.suggested q { display: block; font-style: italic }
.suggested svg + .named { flex-grow: 4 }

/* Follow up */
.follow-up > header > div { flex: 1 1 10rem; min-width: 0; overflow-wrap: anywhere }
.follow-up h2 { margin: 0; font-size: 1.35rem }
.follow-up > * { margin-block: 0 }
.follow-up .person { --gap: 0.5rem }

/* The table of pairings has too many columns for each cell to keep to one line. */
td.folds { white-space: normal }

/* A pairing */
.badge.passed-on { color: var(--background); background: var(--foreground) }
.journey { display: grid; grid-auto-flow: column; grid-auto-columns: 1fr; gap: 0.4rem; padding: 0 0 0.75rem; list-style: none }
.journey li { display: grid; align-content: start; margin: 0; padding-top: 0.6rem; border-top: 5px solid var(--border); color: var(--muted-foreground) }
.journey .reached { border-color: var(--primary); color: var(--foreground) }
.alert.quiet > .badge { flex: none; align-self: start }
.person { align-content: start; justify-content: start }
.person > .named { flex: none }
.contact { display: flex; gap: 0.5rem; font-weight: 500 }
.contact svg { flex: none; margin-top: 0.2rem; color: var(--primary-text) }
.lessons > .columns { align-items: start; --gap: 2rem }
.lessons .total { margin: 0 0 0.25rem; font-weight: 600 }
.notebook { align-items: start; --gap: 2rem }
.notebook h3 { max-width: 44rem; margin: 0; font-family: var(--font-heading); font-size: 1.25rem; color: var(--primary-text); overflow-wrap: anywhere }

.account { align-items: start }

/* What a visitor sees */
.front { display: grid; min-height: 100dvh; grid-template-columns: repeat(auto-fit, minmax(min(24rem, 100%), 1fr)) }
.front > aside {
  display: grid; align-content: center; gap: 1.25rem; padding: clamp(1.5rem, 6vw, 6rem);
  color: #fbeee2; background: radial-gradient(circle at 15% 110%, #b9531f, #4a1d10 55%, #26110c);
}
.front > aside > * { margin: 0 }
.front > aside svg { width: 3rem; height: 3rem; color: #f6b26b }
.front > aside h1 { font-size: clamp(2.2rem, 5vw, 3.8rem); line-height: 1.05; color: inherit }
.front > aside p { max-width: 32rem; font-size: 1.15rem; line-height: 1.6 }
.front > main { place-self: center; width: min(27rem, 100%); padding: 1.5rem }

.sign-in { width: 100%; max-width: 24rem; margin-inline: auto }
.signed-out { visibility: hidden }
.sign-in-again { width: 26rem; border: 0; background: none; box-shadow: none }
.sign-in-again[open] { display: grid; gap: 1rem }
.sign-in-again > .row { order: -1 }
.sign-in-again::backdrop { background: var(--background) }
fieldset[name=code] { display: contents }
