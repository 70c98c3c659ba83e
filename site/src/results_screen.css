.notes bdi { white-space: pre-line; overflow-wrap: anywhere }
