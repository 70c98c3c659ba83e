.notes bdi { white-space: pre-line; overflow-wrap: anywhere }
.lens select { width: auto; max-width: 100% }
h2 { margin-top: 1rem }
