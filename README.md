# The Hut Drying Room

This is a terminal game in which you keep a mountain hut for seven nights. Each evening, walkers
come in with soaked socks, boots and coats, and name a time to leave. You hang their gear around the
one stove, ration the logs and work the vents, so that everyone sets off dry. In the morning they
give you stars in the guest book.

The water has to go somewhere. Warm air takes it up until it's full, and gives it back at the
window, the stone wall and any gear that's cold. Vents let it out, but they let out heat too. A line
on the screen accounts for every gram.

## Your first night
The game needs a UTF-8 terminal of at least 80 by 24, and looks best in colour. A seed gives the
same week every time, and without one you get a new week.

    stet build
    tmp/main --seed 3

1. The evening page shows the weather and who's coming. Press Enter to open the hut. It's 18:00, the
   clock is paused, and Jon has hung his things by the cold door.
2. His wool socks are already chosen, so press Enter to pick them up. Press Up once and Left four
   times, and then Enter to hang them over the stove. The inspector, at the lower right, tells you
   how the chosen thing is doing.
3. Press `r` and then `w`. The roof vent and the window are now ajar, so the steam has a way out.
4. Press Space to run the clock. It stops with "18:20  Fay comes in dripping, and will leave at
   06:30." Press `3` to run on at the fastest speed.
5. It stops again with "19:49  The fire has gone out." Press `f` twice to feed the stove two logs,
   and `3` to run on. Do the same when the fire goes out at 22:43, 01:37 and 04:31.
6. At 06:30 both walkers leave, and the guest book opens. Jon writes "Warm socks! Bliss.", and you
   have "10 of 10 stars, and 2 logs left." Press `c` to close the book and see the next evening.

| Key | What it does |
|-|-|
| Arrows, or `h` `j` `k` `l` | Choose a hook |
| Enter | Open the hut. In the night, pick a thing up, and then hang it or swap it |
| Esc | Let go of a thing |
| `s` | Shake the thing on the chosen hook |
| `f` | Feed the stove a log |
| `r`, `w` | Turn the roof vent or the window: shut, ajar, wide |
| Space | Run or pause the night |
| `1` `2` `3` | Run slow, steady or fast |
| `c` | Close the guest book |
| `?`, `q` | Help (Space turns its page), quit |

## The rest of the week
Later nights bring more walkers and other weather. Ten logs come each day, and those that you leave
in the basket are kept.

**Stars.** A thing is as wet as its wetter layer, outside or inside. A walker gives five stars, less
one for each damp thing (16 to 40%), two for each that's wetter, three for each crack, and one if
300 g or more lies in puddles. Nobody gives fewer than one.

**Leather.** Thick things dry outside first. Leather strains while it's over 30°, still damp or wet
inside, and wetter inside than out, and in the end it cracks. It creaks once, a quarter of the way
there. A creak is a warning, and no promise that one move saves the leather. It cools slowly, so in
a hot room it needs the vents as well.

**Gales.** Every night but the first has a gale, which the evening page forecasts. It blows on one
vent for two hours and then on the other for two, and doubles the air that the vent moves. A wet
gale also blows water in while that vent is open, onto the two hooks there and the floor below them.

**Shakes.** A shake throws a tenth of the water on a thing's outside into the air of its bay (the
space around a pair of hooks), or as much as that air has room for. It takes no time, and the thing
then waits 30 minutes for its next.

NOTES.md has the finer rules, and AGENTS.md has a map of the code.

## What's proved
`stet prove` shows that these hold on every seed, within the limits under the next heading.

- **No water is lost.** Every milligram is in gear, air or puddles, or is recorded as vented, and
  the figures in the water line add up.
- **Drying needs room in the air.** Gear dries only into its own bay's air, and no air ends a minute
  or a shake overfull. The inside of a thing dries only through its outside.
- **Only rushed leather cracks,** as described above, and a crack never heals.
- **Walkers leave on time,** with all of their own gear and nobody else's.
- **The stars are exactly as described above,** so doing better never earns fewer. The week's stars
  are the sum of the nights'.
- **Gales keep to their times.** A wet one blows in 1 g a minute at a vent that's ajar and 6 g at
  one that's wide, and that lands only on the vent's two hooks or in their puddle.
- **A shake moves just the water that's described above,** and is refused just during its wait.
- **A log leaves the basket only when the stove is fed,** and the rest are kept for the next night.
- **The game pauses** when a walker arrives, when leather creaks, when the fire goes out with a log
  left, and when a gale begins, turns or drops.
- **The news fits its line.** A creak comes only from a thing that's still on its hook. It says
  "Open the vents!" if no rail is under 30° and a vent isn't wide, and never calls a rail under 30°
  too hot.
- **Blame follows the figures.** The inspector blames full air only from 70% full, and the cold only
  below that. A walker blames the gale only for a thing that took 10 g or more from it.

## Where the proofs stop
- They say what a minute, a move, a shake, a log or a turn of a vent does. It's only tested that
  each key does the right one, that a tick runs just one minute, and that a paused clock stands
  still.
- They cover how the water line, the stars, the news and the blame are worked out. It's only tested
  that the screen asks about the right thing and the right minute, and shows the answer.
- Where the gale's water lands, how gear dries and how water settles are proved of single steps of a
  minute. It's only tested that a minute warms, mixes and settles the air once each, and that a gale
  acts in the very minutes that the evening page prints.
- They take as given how much water air can hold, the formulas for warmth, and the tables of gear,
  bays and vents.
- They don't show that the game never crashes. Indexes, overflow, the range of temperatures and a
  few other conditions, such as that each thing has a free hook, are checked as it runs.

## What's only tested
`stet test --scripts` tries these on examples and random nights.

- The physics is lifelike. Air holds about what real air does, gear and puddles do dry, thick things
  dry outside first, cold gear gathers water, and heat spreads from a stove that burns its logs.
- Each evening has the weather, walkers and times that NOTES.md gives.
- Nothing else pauses the game, the clock waits for a dialog or a small terminal, quitting asks
  first, and no key of the night or a dialog closes the guest book.
- The screens show the game's own numbers, and the remarks, notices and verdicts have the right
  words in the right order. A crack is told even if its owner leaves in that minute.
- Nothing in a bay has the colour that's behind it, in 16 colours or more. The colours of the roof,
  walls and floor are tested too, but most others aren't.
- Care pays. Over four sample weeks, a careful scripted keeper earns at least 85% of the stars, and
  fewer if it neglects the racks or the stove. By heeding the gale it earns at least five points
  more than with any one setting of the vents.
- The first night above runs as shown.
