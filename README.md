# The Hut Drying Room

A terminal game. For seven nights, walkers reach your mountain hut in soaked socks, boots and
coats, and each names a time to leave. Hang their gear around the one stove, ration the logs and
work the vents. In the morning they write in the guest book.

Warm air takes up water until it's full, and gives it back at the window, the stone wall and any
gear that's cold. Vents let out heat along with water. Thick things dry outside first, and leather
cracks if it gets too hot while it's wet inside. A line on the screen accounts for every gram.

Leather creaks once, a quarter of the way to a crack. A creak is a warning, and no promise that one
move saves the leather. It cools slowly, so in a hot room it needs the vents as well.

Every night but the first has a gale, which the evening page forecasts. It blows on one vent for two
hours and then on the other, and doubles the air that the vent moves. A wet gale also blows water in
while that vent is open, onto the two hooks there and the floor below them.

A shake throws a tenth of the water on a thing's outside into the air of its bay, or as much as that
air has room for. It takes no time, and the thing then waits 30 minutes for its next.

## Playing
It needs a UTF-8 terminal of at least 80 by 24, and looks best in colour.

    stet build
    tmp/main             # a new week
    tmp/main --seed 3    # the same week every time

| Key | What it does |
|-|-|
| Arrows, or `h` `j` `k` `l` | Choose a hook |
| Enter | Pick a thing up, then hang it or swap it. Esc lets go |
| `s` | Shake the thing on the chosen hook |
| `f` | Feed the stove a log |
| `r`, `w` | Turn the roof vent or the window: shut, ajar, wide |
| Space | Run or pause the night |
| `1` `2` `3` | Run slow, steady or fast |
| `n` | Close the guest book |
| `?`, `q` | Help (Space turns its page), quit |

A walker gives five stars, less one for each damp thing (16 to 40%), two for each wet one, three
for each crack, and one if 300 g or more lies in puddles. Nobody gives fewer than one.

## What's proved
The numbers are those of the rules in NOTES.md.

1. Every milligram that's brought in is in gear (hung or packed), air or puddles, or is recorded as
   vented. A vent is charged with exactly its share of the difference between its bay's air and the
   night's, which is doubled while the gale is on it, and a shut one with nothing. What's packed is
   exactly the water in the gear that has left. The figures for the screen add up exactly. Each is
   rounded down to a gram, but for the air's, which takes on the others' fractions and so can be up
   to 4 g high. The figures for vented and packed move only when that water does.
2. As gear dries or is shaken, it trades water only with the air of its own bay, and never dries
   past what that air can hold. Nor does a puddle.
3. In any minute, the air gets no more of a thing's water than was already in its surface, once
   any of the gale's had landed. What it gets doesn't depend on what's in the core. The core drains
   only into a drier surface.
4. After each minute or shake, no air holds more than its capacity at its temperature. Air that's
   too moist for its bay's coldest surface, by 20 mg or more, gives up water there, and air that
   isn't too moist for that surface or for its own warmth gives up none. What settles stays in its
   own column. Gear gains water from the air only when it's too cold for the air beside it, or under
   20% wet outside.
5. Only leather is ever strained, and only while it's over 30°, 16% wet or more inside, and wetter
   inside than out. So heat never hurts a thing that's dry. Each such minute adds its degrees over
   30 times the gap between its layers, and it cracks at exactly 600, which is an hour at 40° when
   it's sodden inside and dry outside. Strain never goes down, and nothing cracks that wasn't a
   quarter of the way there a minute before.
6. Each walker leaves in the minute that they named, with as many things of each kind as they
   brought, and nobody else's. The racks hold the gear of those who are in, and nothing more. A
   thing is hung on the first free hook. Swapping two disturbs no other hook, and nothing changes
   hook or owner as time passes.
7. A walker gives exactly the stars that are described above, for their gear as it was taken down
   and for all that lay in puddles in that minute. So five stars mean dry, sound gear and under
   300 g on the floor, and a crack means two at most. Drier gear, less strain or a drier floor
   never means fewer stars. Each night's page is kept as it was written, in order, and the week's
   stars are the sum of its pages', out of five for each entry.
8. The inspector's outlook blames full air only if the air that it's given is at least 70% full, and
   the cold only if it's less. That this agrees with the inspector's line about the air is only
   tested.
9. A minute's news is at most 73 characters, which is what the line has left after the time. If it
   has a creak, no hook's rail is under 30° and a vent isn't wide, it says "Open the vents!",
   whatever else happened. Otherwise it never ends with those words. That the screen's notice is
   this news, for that minute's events and room, is only tested.
10. Beyond what the vents trade with the night air, a minute in the room brings in exactly 1 g if a
    wet gale is on a vent that's ajar, 6 g if that's wide, and otherwise nothing. Rule 1 covers it.
11. As that water lands, the thing on each of that vent's two hooks takes half on its outside, or as
    much as it has room for there, and the rest joins that column's puddle. No inside, no air, no
    count of dew and no other hook or puddle changes.
12. Every night but the first has a gale. In each minute it's on the vent that its start and first
    vent call for, or else it's calm, and it's dry just in hard frost and dry wind. The game is marked
    as paused when it begins, turns and drops. That the evening page prints those times, and that
    the gale's notice comes first, are only tested.
13. A shake moves exactly a tenth of a thing's outside water, rounded down to a milligram, into its
    bay's air, or all that the air has room for if that's less. But for that thing's wait, nothing
    else in the room changes, and on an empty hook nothing does. No hook but the chosen one is
    shaken, and the time, the pause and which thing is held stay as they were.
14. A shake sets its thing's wait to end 30 minutes on. A shake is refused just when that wait hasn't
    ended, and then nothing in the room changes. The wait goes with the thing when it's moved, and
    no minute, gale, log or vent alters when it ends. The grams and the time in a shake's notices are
    only tested.

The guest book finds the gale to blame just when a thing is uncracked, isn't dry and has taken 10 g
from it. Told that water is being blown onto a thing, the inspector's outlook says so unless the
thing is cracked or straining, and it never says so otherwise.

A log leaves the basket only when the stove is fed, which works whenever there's a log and room for
it. Unburned logs are kept, and ten are added each day. During a night, a vent changes only when it's
turned. The game is marked as paused when a walker arrives, when leather on the racks passes a
quarter of the way to cracking, and when the fire goes out with a log left.

## Where the proofs stop
- They take the curve of the air's capacity, the formulas for warmth, and the tables of gear, bays
  and vents, as given.
- Rules 2 to 5 and 11 are proved of the steps that make up a minute: the gale's water landing, one
  thing's drying, the racks' drying, and the settling. Of the whole minute it's proved that the
  account balances, that no air is overfull, that nothing loses more than its surface held, that
  each thing takes its share of the gale's water once, before it dries, and all of rule 5, with each
  thing warmed and strained once, at its own bay's warmth. That a minute warms, mixes and settles
  the air once each is only tested.
- They end at the numbers and entries that the screen is given. Drawing those is only tested.
- They're about calls that return, and don't show that the game never panics. The claims about the
  week's pages also assume that working those out doesn't overflow.

## What's only tested
- That the air's capacity is close to real air's and grows with warmth, that gear and puddles do
  dry, that thick things dry outside first, and that cold gear does gather water.
- How heat and air move about the room, and how the stove burns.
- Each evening's weather, walkers and times, and how wet and warm their gear comes in.
- That a gale can begin at each of its times and on either vent, and that it changes nothing before
  it begins.
- That nothing else pauses the game, that the clock waits for a pause, a dialog or a small
  terminal, and that quitting asks first.
- The balance: a scripted keeper who's careful earns at least 85% of the stars over four sample
  weeks, and fewer if it neglects the racks or the stove. By heeding the gale it earns at least five
  points more than with any one setting of the vents. The figures are below.
- The remarks in the guest book, the week's verdict, the rest of the notices, and the keys.
- The screens. The readings in the inspector, in the walkers' lines, on the rails and on the pages,
  and the puddles that are drawn, are compared with the game's own numbers, and the inspector's
  outlook and the picture's blown water with what the next minute does. Most colours aren't tested.

On seeds 1 to 4, the careful keeper earns 537 of 580 stars, or 92.6%, and never shakes a thing. With
the vents left one way all week, it earns:

| | Window shut | Window ajar | Window wide |
|-|-|-|-|
| Roof vent shut | 65.2% | 70.7% | 80.2% |
| Roof vent ajar | 71.6% | 78.3% | 82.8% |
| Roof vent wide | 76.9% | 75.0% | 64.0% |

## What's checked at run time
Indexes, overflow, the range of temperatures, that a gale begins on a half hour from 21:00 to 00:00,
that there's a free hook for each thing, and that a new night begins only when the last is over.
