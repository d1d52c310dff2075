# The Last Forty Rails

A game for a crew, played over TCP with any line-by-line client. SPEC.md describes it.
