# Reviews

## 2027-01-08, after shaking was added
**No bug found.**

### What I tried
- The built game in a terminal: a whole week of random keys and on into the next, shaking twice,
  shaking with something else in hand, keys repeated while the clock ran, and both pages of the help.
- Sizes from 1 by 1 to 300 by 100, with dialogs open. Negative, largest and too large seeds, and
  input or output that isn't a terminal.
- 150 weeks of random feeding, venting, moving and shaking, with 97,240 shakes and 3,031 creaks.
  Nothing panicked, and none of the 29,702 night screens or any page was cut off.
- 60 nights with the vents shut, looking for gear that dries in air that reads 100% full, and 210
  looking for dew that's blamed on a hook beside or over the stove. I found neither.
- README's 537 stars and its table of nine settings. All ten figures are right.

### For the owner to decide
Each of these follows NOTES.md or a ticket, so I don't count it as a bug, but it could hurt a player.
Unless it says otherwise, the keeper does nothing else.

1. **"Open the vents!" can let a wet gale in.** On the second night of seed 2, after an idle first,
   keep the stove full from 21:00 to 23:40. A creak then says "No hook is cool. Open the vents!",
   with the gale on the window. An hour later the puddles hold 412 g if both vents were turned wide,
   320 g if neither was, and 287 g if just the roof vent was. From 300 g they cost each walker a
   star. Should the notice name the sheltered vent?
2. **A shake into full air does next to nothing, doesn't say why, and still costs the wait.** These
   are NOTES.md's two open questions. On the first night of seed 3, shake Jon's rain coat at 21:00.
   It's 27% wet outside, so the ticket's tenth is 4 g. The notice is "Hardly anything comes out of
   Jon's rain coat.", and it waits until 21:30. The limit also meets the ticket's own example: a
   wool coat that the gale had soaked gave 9 g, where a tenth was 16 g. In the random weeks, the
   air cut short one shake in 17.
3. **"It's too hot there!" can be said of a cool hook.** On the first night of seed 3, feed two logs
   at 18:00, and at 19:25 move Fay's boots to the low left hook by the window. They're still hot,
   and creak at 19:34 with "It's too hot there!" That rail reads 27°, so the player is sent to move
   boots that are already on a safe hook. It was so for 63 of the 3,031 creaks.
4. **Logs that are still in the stove at dawn are lost.** On the first night of seed 3, feed three
   at 06:29, a minute before the end. The next evening has 17 logs, not 20. NOTES.md keeps only those
   in the basket, but the help says "Logs that you don't burn are kept for tomorrow."
5. **A crowded minute can leave a creak or a crack unnamed,** as in "Zoe's boots creaked! Zoe's coat
   creaked! +1 more Open the vents!" News was counted like this just once in the 1,050 random
   nights, and the clock still stops for a creak.
