.squares { display: inline-flex; flex-wrap: wrap; row-gap: 2px; padding-left: 1px; font-family: var(--font-arabic); font-weight: 600; vertical-align: middle }
.squares > span { display: grid; place-items: center; width: var(--square-width, 1.8em); height: 1.8em; margin-left: -1px; border: 1px solid var(--muted-foreground); background: var(--card); line-height: 1 }
