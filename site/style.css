@import "stet/look";

/* Blue ink on newsprint. */
@palette { color: #27478f; gray: warm }

:root {
  --font-arabic: "Noto Naskh Arabic", "Geeza Pro", "Segoe UI", Tahoma, sans-serif;
  --font-heading: Georgia, "Noto Serif", "Noto Naskh Arabic", serif;
  --radius: 0.4rem;
}

.arabic, input[lang=ar], textarea[lang=ar] { font-family: var(--font-arabic); font-size: 1.05rem }
.account-link { display: flex; align-items: center; gap: 0.5rem; color: inherit; text-decoration: none }
.refusal { max-width: 36rem; margin: 4rem auto; padding-inline: 1rem; text-align: center }

.sign-in { width: 100%; max-width: 24rem; margin-inline: auto }
.signed-out { visibility: hidden }
.sign-in-again { width: 26rem; border: 0; background: none; box-shadow: none }
.sign-in-again[open] { display: grid; gap: 1rem }
.sign-in-again > .row { order: -1 }
.sign-in-again::backdrop { background: var(--background) }
fieldset[name=code] { display: contents }
