/* A clue may have a long blank, with nowhere to wrap. */
bdi { overflow-wrap: anywhere }
