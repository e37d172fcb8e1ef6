# Notes

## Open questions
- The spec's account of the water names gear, air, puddles and outdoors, but walkers can leave in
  damp gear. That water counts as still being in gear, and the account shows it as "packed".
- The spec doesn't say how long a game lasts, or whether it's saved. It's a week of seven nights,
  and nothing is saved.

## Rules that must always hold
1. Every gram that's brought in is in gear, air or puddles, or is recorded as vented outdoors.
2. Nothing dries unless the air beside it has room for the water.
3. The inside of a thing dries only by passing its water through the outside.
4. Air never holds more than its warmth allows. What it can't hold ends up on something colder.
5. Only leather cracks, and only if I rush it. A crack never heals.
6. Walkers leave at the time that they named, with all of their own gear and nobody else's.
7. The guest book is fair: five stars mean dry, sound gear and a dry floor, and doing better never
   earns me fewer.
