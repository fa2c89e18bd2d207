# Notes

## Open questions
SPEC.md is a short brief, so these were decided without the owner.

- **Does "reported when the air was there" mean when the smoke was seen, or when the report was
  sent?** We take it as when it was seen, so a volunteer can send a report later. A report is of one
  moment, and counts for the hour that holds it. A fire that burns for hours needs a report for each.
- **What is a bad day?** One whose mean PM2.5 at the monitor is over 60 µg/m³, India's 24-hour
  standard. Every other day is clean. Most winter days are bad by that line, so a caller can move it.
- **How few days are too few?** Under five. A caller can ask for more, but never for fewer.
- **When has a day's air crossed a square?** When it spent at least a minute there, on average.
  Dividing the air leaves a faint trace of it almost everywhere, which shouldn't count.
- **What is a neighborhood?** The square that holds one monitor. Readings from two monitors are never
  mixed, even in one square.

## Rules that must always hold
1. At every step back, the shares of air add up exactly to the whole, including what left the map or
   met missing data.
2. Air is only followed to the squares that were upwind an hour earlier. A missing wind is never
   guessed at, or taken for a calm.
3. Smoke counts only if it was seen in a square during an hour when the air was there.
4. A square that was crossed on too few days is never ranked, and many hours of one day are still one
   day.
5. A path that is shown is one that some of the air really took.
6. Nobody but an analyst can change the winds, or another volunteer's readings and reports.
