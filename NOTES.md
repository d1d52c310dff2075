# Notes

## Open questions
SPEC.md is a brief, so these were decided here. The owner may want them otherwise.

- **How strict is "in the order they were used"?** With no choice at all, nobody could steer. So rails reach the bow in exactly that order, and the crew may lay any of the first four that wait there.
- **Can the crew lose?** No. Bad planning costs time, supplies and villagers, but the journey can always go on.
- **Who may play?** Anyone who can reach the port. There's one engine for each server, and a name needs no password.

## Rules that must always hold
1. Every one of the forty rails is in exactly one place.
2. No rail is lifted from under a wheel.
3. A piece is accepted only if its position, heading and height join the last.
4. The engine brakes in time to stop before the track ends.
5. Rails come back in the order they were used.
6. An outpost gives its supplies once, and nobody spends supplies that the village doesn't have.
7. What the crew was told has happened is never lost, and the map keeps the whole journey.
