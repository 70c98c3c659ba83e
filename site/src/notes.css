.notes bdi { white-space: pre-line; overflow-wrap: anywhere }
h2 { margin-top: 1rem }
