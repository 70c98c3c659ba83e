.welcome { align-items: center; min-height: 70dvh; --gap: 3rem }
.welcome .stack { --gap: 1.25rem }
h1 { font-size: clamp(1.9rem, 4vw, 2.9rem); line-height: 1.2 }
p { font-size: 1.1rem }
.sample { display: grid; grid-template-columns: auto 1fr; gap: 0.5rem 1rem; place-items: center start; font-size: 1.25rem }
