# Notes

## Rules that must always hold
1. Every gram that's brought in, a gale's too, is in gear, air or puddles, or is recorded as vented
   outdoors.
2. Nothing dries unless the air beside it has room for the water.
3. The inside of a thing dries only by passing its water through the outside.
4. Air never holds more than its warmth allows. What it can't hold ends up on something colder.
5. Only leather cracks, and only if I rush it while it's still damp or wet inside. A crack never
   heals.
6. Walkers leave at the time that they named, with all of their own gear and nobody else's.
7. The guest book is fair: five stars mean dry, sound gear and a dry floor, and doing better never
   earns me fewer.
8. The inspector never blames full air while its own line reads under 70% full, and never blames
   the cold at 70% or more.
9. A creak is told only of a thing that's still on the racks, and its notice is never cut off. It
   tells me to open the vents just when no rail reads under 30° and a vent isn't wide, and never
   calls a rail that reads under 30° too hot.
10. A gale blows water in only while it's wet and on an open vent: 1 g a minute if that's ajar, and
    6 g if it's wide. That water lands only on the outside of the things on that vent's two hooks,
    or in their puddle.
11. The gale keeps to its forecast, and the clock stops each time that it changes.
12. A shake moves water only from the outside of the thing that I shake, and only into its bay's
    air. Nothing is shaken twice in less than 30 minutes, however I move it.
13. In 16 colours or more, nothing in a bay is drawn in the colour that's behind it.
14. No key that works the night, or closes a dialog, also closes the guest book. This rule is for
    the guest book alone, and not for the week's last page.

## Other rules

### The week
- A game is one week, and nothing is saved. On the week's last page, Enter starts another with the
  next seed, and `q` quits at once.
- Quitting asks first while a week is under way. Ctrl-C doesn't ask.
- The nights have 2, 3, 4, 4, 5, 5 and 6 walkers. The first is drizzly, and each other kind of
  weather comes once. The night air is as warm and as moist all night, even in a gale.
- The hut opens at 18:00. Walkers arrive by 22:00 and leave between 04:00 and 08:00, and the night
  ends when the last has gone.
- The first walker of a night brings leather boots. In a party of four or more, the last comes in
  from 21:00 and leaves from 07:30.

### The room
- Walkers hang their own gear in the bays nearest the door that have a free hook, left hook first,
  whether or not that's safe for it.
- Moving gear takes no time, and disturbs no third hook. A thing that's picked up stays on its hook
  until it's put down.
- The stove holds three logs, starts each night with one for free, and relights when it's fed.
- In the night, a vent changes only when I turn it. With both open, each moves half as much air
  again. A gale's doubling comes on top of that.
- Air that's too moist for its bay's coldest surface drips into the puddle in its own column, which
  only the low bay's air dries. Gear takes water from the air only when it's too cold for that air,
  or under 20% wet outside.
- Leather's strain grows in step with the degrees over 30 and the gap between inside and outside. At
  40°, 100% wet inside and 0% outside, a crack takes an hour. Strain never goes down, and a creak
  comes at least a minute before its crack.
- Each evening the room starts aired and mopped, with its vents shut and a fresh account. What's
  brought in counts the evening's own air, and any water that comes in through a vent. Water that
  leaves in a walker's gear counts as still being in gear, and is shown as "packed".

### Gales
- A gale begins on an hour or half hour from 21:00 to 00:00. The seed chooses its start and its
  first vent. It's dry in hard frost and dry wind, and otherwise wet.
- Its water lands before anything else in the minute, half on each hook under the roof vent, or on
  each low one by the window. A thing takes its half until its outside is sodden. The rest, and an
  empty hook's half, joins that column's puddle.
- The controls, the picture and the inspector show the gale of the coming minute. So a gale from
  22:00 is on the screen at 22:00, and first acts in the minute to 22:01. The inspector says "The
  gale is blowing water onto it." even of a thing that's sodden or dry. Only a crack or straining
  leather outranks that.
- A walker blames the gale for a thing that's uncracked but not dry, if it has taken 10 g or more
  from the gale. What ran off it doesn't count, and the gale's water isn't dew.

### Shakes
- `s` shakes a thing even if it's dry, cracked or picked up, and does nothing on an empty hook. I
  still hold what I held, and the clock neither stops nor starts. The thing keeps its warmth and
  strain, and its counts of dew and the gale's water.
- A shake's tenth is rounded down to a milligram. Its notice gives the grams that really came out,
  rounded down, or says "Hardly anything" under 1 g, whether or not full air is the reason. It isn't
  red.
- Every shake starts the 30 minutes, even one that throws nothing. Trying sooner only brings a red
  notice of when they end, even if the owner will have left by then.

### The news
- A minute's news takes one line. If it's too long it's told briefly, beginning with what stopped
  the clock, and whatever still doesn't fit is counted, as in "+2 more". A gale's notice always
  comes first and whole, even if a creak then has to be counted. Like an arrival, it isn't red.
- A creak is red. Told in full, it ends "No hook is cool. Open the vents!" if it calls for the
  vents, "Still hot, but cooling there." if its own rail reads under 30°, and otherwise "It's too
  hot there!" Told briefly, all creaks read alike, and a call for the vents ends the line with "Open
  the vents!", once, after any count. More of the news is counted if that needs the room.
- A creak from a thing that leaves in that same minute isn't news at all, so it isn't counted and
  doesn't stop the clock, redden the notice or call for the vents.

### The screen
- In 256 colours or more, a bay's tint reddens as it warms. In 16, every bay is black, like the
  inside of the stove, and only its rail tells its warmth.
- Degrees and percents are shown without their fractions, so leather can strain at a reading of 30°.
- The water line's figures are rounded down to a gram, except the air's, which takes on the others'
  fractions and so can be up to 4 g high.
- The help has a second page, about gales and shaking.
