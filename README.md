# The Hut Drying Room

A terminal game. For seven nights, walkers reach your mountain hut in soaked socks, boots and
coats, and each names a time to leave. Hang their gear around the one stove, ration the logs and
work the vents. In the morning they write in the guest book.

Warm air takes up water until it's full, and gives it back at the window, the stone wall and any
gear that's cold. Vents let out heat along with water. Thick things dry outside first, and leather
cracks if it gets too hot while it's wet inside. A line on the screen accounts for every gram.

## Playing
It needs a UTF-8 terminal of at least 80 by 24, and looks best in colour.

    stet build
    tmp/main             # a new week
    tmp/main --seed 3    # the same week every time

| Key | What it does |
|-|-|
| Arrows, or `h` `j` `k` `l` | Choose a hook |
| Enter | Pick a thing up, then hang it or swap it. Esc lets go |
| `f` | Feed the stove a log |
| `r`, `w` | Turn the roof vent or the window: shut, ajar, wide |
| Space | Run or pause the night |
| `1` `2` `3` | Run slow, steady or fast |
| `n` | Close the guest book |
| `?`, `q` | Help, quit |

A walker gives five stars, less one for each damp thing (16 to 40%), two for each wet one, three
for each crack, and one if 300 g or more lies in puddles. Nobody gives fewer than one.

## What's proved
- Every milligram that's brought in is in gear (hung or packed), air or puddles, or is recorded as
  vented. Nothing is vented while both vents are shut. The figures for the screen add up exactly,
  and each is within a gram of the truth.
- Gear trades water only with the air of its own bay, and never dries past what that air can hold.
- In any minute, the air gets no more of a thing's water than was already in its surface.
- After each minute, no air holds more than its capacity at its temperature.
- Only leather is ever strained, and only while it's over 30° and wetter inside than out. Strain,
  which is what cracks it, never goes down.
- Taking down a walker's gear gets all of theirs and nobody else's. Hanging a thing or swapping two
  disturbs no other hook, and nothing changes hook or owner as time passes.
- Five stars are given exactly when all of the gear is dry through and uncracked, and under 300 g
  lies in puddles. A crack means two stars at most. Drier gear, less strain or a drier floor never
  means fewer stars.

## What's only tested
- That walkers arrive and leave at their times, and are judged on the gear that they took down.
- That the air's capacity is close to real air's, that gear does dry, outside first, and that water
  settles on cold things.
- The balance: a scripted keeper who's careful earns at least 85% of the stars over four sample
  weeks, and fewer if it neglects the racks, the stove or the vents.
- The remarks in the guest book, the screens and the keys.

Indexes, overflow and the range of temperatures are checked at run time.
