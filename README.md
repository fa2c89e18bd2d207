# Where the Air Came From

An HTTP service on Postgres that follows hourly winds backward from a Delhi neighborhood, and
compares the places that its dirty and clean air passed over. SPEC.md has the brief, and NOTES.md has
the rules.
