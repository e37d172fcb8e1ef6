# Notes

## Open questions
None.

## Rules that must always hold
1. Every gram that's brought in is in gear, air or puddles, or is recorded as vented outdoors.
2. Nothing dries unless the air beside it has room for the water.
3. The inside of a thing dries only by passing its water through the outside.
4. Air never holds more than its warmth allows. What it can't hold ends up on something colder.
5. Only leather cracks, and only if I rush it while it's still damp or wet inside. A crack never
   heals.
6. Walkers leave at the time that they named, with all of their own gear and nobody else's.
7. The guest book is fair: five stars mean dry, sound gear and a dry floor, and doing better never
   earns me fewer.
8. The inspector never blames full air while its own line reads under 70% full, and never blames
   the cold at 70% or more.
9. A creak tells me to open the vents just when no rail reads under 30° and a vent isn't wide, and
   its notice is never cut off.

## Other rules
- A game is one week of seven nights, and nothing is saved.
- The hut opens at 18:00. Walkers arrive by 22:00 and leave between 04:00 and 08:00, and the night
  ends when the last has gone.
- The nights have 2, 3, 4, 4, 5, 5 and 6 walkers. The first is drizzly, and each other kind of
  weather comes once. Weather doesn't change during a night.
- The first walker of a night brings leather boots. In a party of four or more, the last comes in
  from 21:00 and leaves from 07:30.
- Walkers hang their own gear in the bays nearest the door that have a free hook, left hook first,
  whether or not that's safe for it.
- Moving gear takes no time. A thing that's picked up stays on its hook until it's put down.
- Ten logs come each day, and unburned ones in the basket are kept. The stove holds three, starts
  each night with one for free, and relights when it's fed.
- Each evening the room starts aired and mopped, with its vents shut and a fresh account. What's
  brought in counts the evening's own air, and any water that comes in through a vent.
- Water that leaves in a walker's gear counts as still being in gear, and is shown as "packed".
- What condenses in a bay drips into the puddle in its own column, which only the low bay's air
  dries.
- Degrees and percents are shown without their fractions, so leather can strain at a reading of 30°.
- With both vents open, each moves half as much air again.
- The clock stops when a walker arrives, when leather is a quarter of the way to cracking, and when
  the fire goes out with logs left. It also waits for a dialog, or a terminal that's too small.
- A minute's news takes one line. If it's too long it's told briefly, beginning with what stopped
  the clock, and whatever still doesn't fit is counted, as in "+2 more".
- When a creak calls for the vents, "No hook is cool. Open the vents!" takes the place of "It's too
  hot there!" Told briefly, the line ends with "Open the vents!", once, after any count. Room is
  kept for it, so more of the news is counted if need be.
- Quitting asks first while a week is under way. Ctrl-C doesn't ask.
- Another week, after the last page, uses the next seed.
