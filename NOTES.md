# Notes

## Open questions
- SPEC.md gives no numbers. The thresholds for a chain, a visit, a departure and a fallen tag are
  this program's choices, and haven't been tried on field recordings. Do they suit the station's
  tags and receivers?
- Can the receivers say when they were listening? Silence means nothing without that, so the
  protocol makes them.

## Rules that must always hold
1. A lone detection never establishes a visit.
2. No detection belongs to two birds.
3. A tag is never seen before it was fitted.
4. A receiver going offline is never taken as a bird leaving.
5. What the server has confirmed is never lost, and sending it twice or late changes no answer.
6. Only a receiver can say what it heard, and only researchers can register tags or see the birds.
