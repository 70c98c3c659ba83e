.report { --column-width: 24rem; align-items: start }
