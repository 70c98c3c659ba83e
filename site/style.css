@import "stet/look";

/* Blue ink on newsprint. */
@palette { color: #27478f; gray: warm }

:root {
  --font-arabic: "Noto Naskh Arabic", "Geeza Pro", "Segoe UI", Tahoma, sans-serif;
  --font-heading: Georgia, "Noto Serif", "Noto Naskh Arabic", serif;
  --font-size: 0.9375rem;
  --radius: 0.4rem;
}

/* The three verdicts. They differ in fill and outline too, for people who can't tell the hues apart. */
.opener { --tone: light-dark(#12715c, #4cc5a5); --tone-fill: var(--tone); --tone-ink: light-dark(#fff, #06231b) }
.needed_help { --tone: light-dark(#d99a1b, #e0aa3e); --tone-fill: light-dark(#fdeab8, #4a370f); --tone-ink: light-dark(#4d3300, #ffe9b5) }
.dead_end { --tone: light-dark(#c0364a, #f2798a); --tone-fill: light-dark(#fff5f5, #2e1619); --tone-ink: light-dark(#a02336, #ffb3bd) }

.arabic, input[lang=ar], textarea[lang=ar] { font-family: var(--font-arabic); font-size: 1.05rem }
.account-link { display: flex; align-items: center; gap: 0.5rem; color: inherit; text-decoration: none }
main > form.card { max-width: 30rem }
.refusal { max-width: 36rem; margin: 4rem auto; padding-inline: 1rem; text-align: center }

.sign-in { width: 100%; max-width: 24rem; margin-inline: auto }
.signed-out { visibility: hidden }
.sign-in-again { width: 26rem; border: 0; background: none; box-shadow: none }
.sign-in-again[open] { display: grid; gap: 1rem }
.sign-in-again > .row { order: -1 }
.sign-in-again::backdrop { background: var(--background) }
fieldset[name=code] { display: contents }
