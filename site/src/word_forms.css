@media (width > 40rem) {
  .new-word { display: grid; grid-template-columns: 1fr 2fr auto; align-items: end }
}
