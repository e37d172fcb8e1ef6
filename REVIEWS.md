# Reviews

## 2027-01-08, after shaking was added
**No bug found.**

### What I tried
- The built game in a terminal: a whole week of random keys and on into the next, shaking twice,
  shaking with something else in hand, keys repeated while the clock ran, and both pages of the help.
- Sizes from 1 by 1 to 300 by 100, with dialogs open. Negative, largest and too large seeds, and
  input or output that isn't a terminal.
- 150 weeks of random feeding, venting, moving and shaking, with 97,240 shakes and 3,031 creaks.
  Nothing panicked, and none of the 29,702 night screens or any page was cut off.
- 60 nights with the vents shut, looking for gear that dries in air that reads 100% full, and 210
  looking for dew that's blamed on a hook beside or over the stove. I found neither.
- README's 537 stars and its table of nine settings. All ten figures are right.

### For the owner to decide
Each of these follows NOTES.md or a ticket, so I don't count it as a bug, but it could hurt a player.
Unless it says otherwise, the keeper does nothing else.

1. **"Open the vents!" can let a wet gale in.** On the second night of seed 2, after an idle first,
   keep the stove full from 21:00 to 23:40. A creak then says "No hook is cool. Open the vents!",
   with the gale on the window. An hour later the puddles hold 412 g if both vents were turned wide,
   320 g if neither was, and 287 g if just the roof vent was. From 300 g they cost each walker a
   star. Should the notice name the sheltered vent?
2. **A shake into full air does next to nothing, doesn't say why, and still costs the wait.** These
   are NOTES.md's two open questions. On the first night of seed 3, shake Jon's rain coat at 21:00.
   It's 27% wet outside, so the ticket's tenth is 4 g. The notice is "Hardly anything comes out of
   Jon's rain coat.", and it waits until 21:30. The limit also meets the ticket's own example: a
   wool coat that the gale had soaked gave 9 g, where a tenth was 16 g. In the random weeks, the
   air cut short one shake in 17.
3. **"It's too hot there!" can be said of a cool hook.** On the first night of seed 3, feed two logs
   at 18:00, and at 19:25 move Fay's boots to the low left hook by the window. They're still hot,
   and creak at 19:34 with "It's too hot there!" That rail reads 27°, so the player is sent to move
   boots that are already on a safe hook. It was so for 63 of the 3,031 creaks.
4. **Logs that are still in the stove at dawn are lost.** On the first night of seed 3, feed three
   at 06:29, a minute before the end. The next evening has 17 logs, not 20. NOTES.md keeps only those
   in the basket, but the help says "Logs that you don't burn are kept for tomorrow."
5. **A crowded minute can leave a creak or a crack unnamed,** as in "Zoe's boots creaked! Zoe's coat
   creaked! +1 more Open the vents!" News was counted like this just once in the 1,050 random
   nights, and the clock still stops for a creak.

## 2027-01-08, a second look, where that review didn't go
**No bug found.** The five questions above are still open.

### What I tried
- The built game in a terminal: Ctrl-Z and `fg` while the clock ran, SIGSTOP, and closing the
  terminal. The night didn't jump ahead, the screen came back whole, and no process was left.
- Pasted text full of the game's keys, function keys, mouse reports, control keys, capitals, bytes
  that aren't UTF-8, and Esc followed at once by another key. None did anything that it shouldn't.
  Holding or alternating the speed keys neither stalled nor hurried the clock.
- Terminals with full colour, 256 colours, 16 and none.
- 225 weeks with the stove untended, rationed or roaring, and 12,480 nights with it stoked from each
  half hour. I looked for news that meets other news, and remarks that the night doesn't bear out.
- The careful keeper on 40 more seeds, where it earns 123 to 144 of 145 stars. Shaking everything
  every half hour is neither a trap nor a cheat: over 280 nights it earned 5,388 stars against
  5,359, and cracked nothing. The dry wind's advice, to open up and save logs, is good.

### For the owner to decide
Nothing in SPEC.md, README.md or NOTES.md rules these out, so I don't count them as bugs. Unless it
says otherwise, the keeper does nothing else.

6. **In 16 colours, wet leather boots all but vanish.** Run `TERM=xterm tmp/main --seed 3` with
   COLORTERM unset, and press Enter. The outside of Jon's boots is drawn in the very blue of their
   bay, which leaves two cells of the inside, and the label. The mist in a cold bay vanishes too, as
   do the rail and the empty hooks in a hot one. In 256 colours, I saw nothing vanish.
7. **One `n` too many closes the guest book for good.** In the guest book, press `q`, and then `n`
   twice. The first `n` means "stay", and the second turns the page. That morning's remarks can't be
   read again, since the week's last page has only the stars.
8. **The clock can stop for a creak from gear that has left.** On the first night of seed 112, turn
   both vents wide at 18:00, and keep the stove full from 04:00. At 07:00 the game pauses with "A
   creak from Hal's leather boots. It's too hot there! Hal sets off: ★★★☆☆", and there are no boots
   of Hal's to move. A creak came as its owner left in 7 of the 12,480 nights.
9. **A walker can write "Try a vent?" when both were wide all night.** On every night of seed 8,
   turn both wide at 18:00 and keep the stove full. On the last morning, after fog, Uma ends with
   "Like a steam bath. Try a vent?" That came in 2 of 2,175 entries written with both vents wide.
10. **A crack's notice can be gone before it's read.** Keep the stove full on every night of seed 4.
    On the third, "Crack! That was Oda's leather coat." comes at 22:35, and Val's boots take its
    place at 22:36. A crack doesn't stop the clock, so at the steady speed it shows for a fifth of a
    second. The coat keeps its ╳. One crack followed another so in 9 of 1,369.

## 2027-01-08, the owner's answers
Points 3, 4, 6, 7 and 8 were faults, and are mended. Points 1, 2, 5, 9 and 10 stay as they are.
