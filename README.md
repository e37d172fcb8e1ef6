# The Hut Drying Room

A terminal game. For seven nights, walkers reach your mountain hut in soaked socks, boots and
coats, and each names a time to leave. Hang their gear around the one stove, ration the logs and
work the vents. In the morning they write in the guest book.

Warm air takes up water until it's full, and gives it back at the window, the stone wall and any
gear that's cold. Vents let out heat along with water. Thick things dry outside first, and leather
cracks if it gets too hot while it's wet inside. A line on the screen accounts for every gram.

Leather creaks once, a quarter of the way to a crack. A creak is a warning, and no promise that one
move saves the leather. It cools slowly, so in a hot room it needs the vents as well.

Every night but the first has a gale, which the evening page forecasts. It blows on one vent for two
hours and then on the other, and doubles the air that the vent moves. A wet gale also blows water in
while that vent is open, onto the two hooks there and the floor below them.

A shake throws a tenth of the water on a thing's outside into the air of its bay, or as much as that
air has room for. It takes no time, and the thing then waits 30 minutes for its next.

## Playing
It needs a UTF-8 terminal of at least 80 by 24, and looks best in colour.

    stet build
    tmp/main             # a new week
    tmp/main --seed 3    # the same week every time

| Key | What it does |
|-|-|
| Arrows, or `h` `j` `k` `l` | Choose a hook |
| Enter | Pick a thing up, then hang it or swap it. Esc lets go |
| `s` | Shake the thing on the chosen hook |
| `f` | Feed the stove a log |
| `r`, `w` | Turn the roof vent or the window: shut, ajar, wide |
| Space | Run or pause the night |
| `1` `2` `3` | Run slow, steady or fast |
| `c` | Close the guest book |
| `?`, `q` | Help (Space turns its page), quit |

A walker gives five stars, less one for each damp thing (16 to 40%), two for each wet one, three
for each crack, and one if 300 g or more lies in puddles. Nobody gives fewer than one.

## What's proved
The numbers are those of the rules in NOTES.md. Each rule has the limits that are given under
"Where the proofs stop".

1. **No water is lost.** Every milligram that's brought in is in gear (hung or packed), air or
   puddles, or is recorded as vented. "Vented" is exactly what the open vents carried out, and
   "packed" is exactly the water in gear that has left. The water line's figures add up. Each is
   rounded down to a gram, except the air's, which takes on the others' fractions and so can be up
   to 4 g high.
2. **Drying needs room in the air.** Gear that dries or is shaken trades water only with the air of
   its own bay. Neither gear nor a puddle gives the air more than it can hold.
3. **The inside dries through the outside.** In a minute, the air gets no more from a thing than was
   on its outside, counting what the gale has just blown on. How much it gets doesn't depend on the
   inside, which drains only into a drier outside.
4. **Air is never overfull** after a minute or a shake. Air that's too moist for its bay's coldest
   surface, by 20 mg or more, drips into the puddle below. Air that isn't too moist for that surface,
   or for its own warmth, doesn't drip. Gear takes water from the air only when it's too cold for
   that air, or under 20% wet outside.
5. **Only rushed leather cracks.** It strains just while it's over 30°, 16% wet or more inside, and
   wetter inside than out, so heat never hurts a dry thing. The strain grows in step with the degrees
   over 30 and the gap between inside and outside. At 40°, 100% wet inside and 0% outside, a crack
   takes an hour. Strain never goes down, and nothing cracks unless it was a quarter of the way
   there a minute before.
6. **Walkers leave on time, with their own gear.** They take as many things of each kind as they
   brought, and nobody else's. The racks hold just the gear of those who are in. A new thing goes on
   the first free hook, a swap disturbs no third hook, and nothing changes hook or owner by itself.
7. **The stars are fair.** A walker gives exactly the stars that are described above, for their gear
   and the puddles as they leave. So five stars mean dry, sound gear and under 300 g on the floor,
   and a crack means two at most. Drier gear, less strain or a drier floor never means fewer. Each
   night's page is kept as it was written, and the week's stars are their sum, out of five for each
   walker. That the week's last page lists the nights in order is only tested.
8. **The inspector blames full air only from 70% full,** and the cold only below that.
9. **A minute's news fits its line.** It says "Open the vents!" if there's a creak, no rail is under
   30° and a vent isn't wide, whatever else happened. Otherwise it never ends with those words.
10. **A wet gale blows in exactly 1 g a minute** at a vent that's ajar, and 6 g at one that's wide.
    It blows in nothing at a shut vent, and nor does a dry gale. Any gale doubles the water that its
    vent trades with the night air.
11. **The gale's water lands on its vent's two hooks.** The thing on each takes half on its outside,
    or as much as it has room for there. The rest joins the puddle below, and none lands elsewhere.
12. **Every night but the first has a gale, which keeps to its times:** two hours on one vent, then
    two on the other. It's dry just in hard frost and dry wind. It's only tested that its wind and
    water act on the room in those very minutes, and that the evening page prints the right times.
13. **A shake moves a tenth of a thing's outside water into its bay's air,** rounded down to a
    milligram, or all that the air has room for if that's less. It starts that thing's wait, and
    changes nothing else in the room. On an empty hook it does nothing. No hook but the chosen one is
    shaken, and the time, the pause and what you hold stay as they were.
14. **A thing waits 30 minutes between shakes.** A shake is refused just during that wait, and then
    changes nothing in the room. The wait goes with the thing when it's moved, and no gale, log or
    vent makes it shorter or longer.

These are proved too:
- A creak comes only from a thing that's still on its hook once that minute's walkers have left.
  Told in full, it ends "Still hot, but cooling there." if that hook's rail reads under 30°. If not,
  it calls for the vents when they're needed, and otherwise ends "It's too hot there!" (rule 16)
- The game pauses when a walker arrives, when leather on the racks gets a quarter of the way to
  cracking, when the fire goes out with a log left, and when a gale begins, turns or drops.
- A log leaves the basket only when the stove is fed, which works whenever there's a log and room for
  it. The next night's basket has just the logs that were left in it, and ten more.
- During a night, a vent changes only when it's turned.
- The guest book blames the gale just for a thing that's uncracked, isn't dry and has taken 10 g or
  more from it.
- The inspector says that the gale is blowing water onto a thing just when it is, unless the thing
  is cracked or straining.

## Where the proofs stop
- **The keys and the clock.** The proofs say what a minute, a move, a shake, a log or a turn of a
  vent does. It's only tested that each key does the right one of those, that a tick of the clock
  runs just one minute, and that the clock stands still while the game is paused.
- **The screen.** The proofs cover how the water line, the stars, the news and the blame are worked
  out. It's only tested that the inspector is given the right thing, air and gale to judge, that the
  news is of the right minute, and that the screen then shows each answer. Any other wording of
  remarks and notices is only tested too, as are the grams and the time in a shake's notice.
- **The steps of a minute.** Rules 2 to 4 and 11 are proved of single steps: the gale's water
  landing, gear drying, and water settling. That a minute warms, mixes and settles the air once each
  is only tested. Rules 1, 5 and 10 are proved of the whole minute. So are these: no air ends
  overfull, nothing loses more than was on its outside, and each thing takes its share of the gale
  just once.
- **The physics' own numbers.** How much water air can hold, the formulas for warmth, and the tables
  of gear, bays and vents are taken as given.
- **Crashes.** The proofs don't show that the game never panics, as it would if a sum overflowed.

## What's only tested
- That the air's capacity is close to real air's and grows with warmth, that gear and puddles do
  dry, that thick things dry outside first, and that cold gear does gather water.
- How heat and air move about the room, and how the stove burns.
- Each evening's weather, walkers and times, and how wet and warm their gear comes in.
- That a gale can begin at each of its times and on either vent, and that it changes nothing before
  it begins.
- That nothing else pauses the game, that the clock waits for a dialog or a small terminal, and
  that quitting asks first.
- That nothing in a bay has the colour that's behind it, in 16 colours, 256 or full colour (rule 15),
  and that sodden gear has other colours than dry.
- That no key of the night or a dialog also closes the guest book (rule 17).
- That a crack is told even if its owner leaves in that minute.
- The balance: a scripted keeper who's careful earns at least 85% of the stars over four sample
  weeks, and fewer if it neglects the racks or the stove. By heeding the gale it earns at least five
  points more than with any one setting of the vents. The figures are below.
- The remarks in the guest book, the week's verdict, and the order of a minute's news.
- The screens. The readings in the inspector, in the walkers' lines, on the rails and on the pages,
  and the puddles that are drawn, are compared with the game's own numbers, and the inspector's
  outlook and the picture's blown water with what the next minute does. Most colours outside the
  bays aren't tested.

On seeds 1 to 4, the careful keeper earns 537 of 580 stars, or 92.6%, and never shakes a thing. With
the vents left one way all week, it earns:

| | Window shut | Window ajar | Window wide |
|-|-|-|-|
| Roof vent shut | 65.2% | 70.7% | 80.2% |
| Roof vent ajar | 71.6% | 78.3% | 82.8% |
| Roof vent wide | 76.9% | 75.0% | 64.0% |

## What's checked at run time
Indexes, overflow, the range of temperatures, that a gale begins on a half hour from 21:00 to 00:00,
that there's a free hook for each thing, and that a new night begins only when the last is over.
