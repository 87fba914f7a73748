# Finds register

An HTTP service on Postgres that corrects and merges a dig's soil layer numbers, and tracks which bags
still carry their old labels.
