# Reviews

## 2027-01-08, at 756c4ab

I played the built site in headless Chromium, in real time, with its own keys, simulated fingers and
Web Audio. I read the times and volumes that it gave Web Audio, and didn't listen.

These were right: a whole game on the tour bus with 300 ms of lag, random wobbles, skipped notes and
Loud band switched at random (every creature within 1 ms of its taps, no drift, one toot); a sound
that stops in a held phrase; keys in and behind Sound check; cut, huge and mislabeled links; junk
settings; blocked storage; and a browser that's killed just after a win. I saw no proved claim fail.

### Bugs, worst first

1. **A tap also presses a button that appears under the finger.**
   - Input: on a fresh 390 × 800 touch screen, win the mirror with 90 ms touches on the empty sky at
     (223, 38), just left of Loud band.
   - Right: the last touch swallows the mirror, and the bullfrog's solo plays. The page says "tap
     anywhere", and no button was there when the finger landed.
   - Seen: the mirror is swallowed, and the same touch presses the new Start over button. The game
     pauses, the solo is cut off, and the page asks "Start over on the school bus?".
   - Likewise, at 320 × 568 with a finished school bus, touch (160, 85) from 40 ms before the party
     starts until 50 ms after. The party stops, and the page is on the church bus, waiting.

2. **A freeze during a count-in loses the count-in, and with it the phrase that was being held.**
   - Input: hit the mirror 14 times, so that it's tight with two notes held. Press Escape, then Space,
     and block the page for 2.2 s at once.
   - Right: another count-in. README.md says that you're counted in again "if the page freezes and
     misses one of the rattle's notes".
   - Seen: one of the count-in's four knocks plays, and the other three never do. The next note is
     judged from memory under a second after the freeze. A player who's still waiting for the count-in
     loses both held notes, and a turn.

3. **A save that can't be read isn't always owned up to.**
   - Input: a player has two creatures saved by an earlier version (`kudzu-band` in `:local`), and a
     newer band of eight (`kudzu-band` in `:unsent`) that's been cut to 90 characters. Open the page.
   - Right: it says that the saved band couldn't be read, as README.md promises.
   - Seen: "Welcome back. You've swallowed 2 of the bus's 8 rattles", and no warning. The damaged text
     is still set aside at the next save.
   - With only the damaged save, opening the broken link `?bus=tour` says "here's your own bus" of an
     empty one, and nothing of the save.

4. **The last rattle doesn't fit a phone that's 320 pixels wide.** This is only cosmetic.
   - Input: play the spring in the last seat at 320 × 568.
   - Right: it fits, as the rattle before it does.
   - Seen: the page is 325 pixels wide, and the last berry and the end of the hint are cut off. It
     fits at 344. In the line-up, the longer names also run into each other at 320.

### For the owner to decide

- **A good tap after a count-in can cost the held phrase.** On the school bus, hit the buckle 20
  times, pause and carry on. Listen to the count-in without tapping, and tap the note that's due 50 ms
  early. That tap only rustles, the note is missed, and 18 turns with two held notes become 17 with
  none. README.md names the free tap, but not this cost.
- **Loud band isn't at 60 for most of the last tendril,** though the ticket asks for 60 throughout. On
  the school bus's spring it's 59 after the fifth hit, falls to 30 by the twentieth, and jumps back to
  60 at the next. This is README.md's open question.
- **A band that was cleared can come back.** Open a band in two tabs, and Start over in one. The other
  still shows it, and its next win saves it again and moves the first tab back to it. A browser that's
  killed a second after Start over also reopens showing the cleared band, until it's reloaded.
- **A pause between a solo's end and the next rattle's first note replays the solo as its count-in.**
  The stop arm is then at 10, under the bullfrog at 100, until just before it's due. There are no
  turns to lose yet.

## 2027-01-08, at 59d7205

A second look at the same code, where the review above didn't go. Its findings aren't repeated. I
played the built site in headless Chromium, in real time, and read the notes that it gave Web Audio.
I didn't listen, or try a real phone.

These were right: keys, clicks and touches made during a freeze of 200 to 400 ms; the church bus's
last rattle, horn and party at 8, 16 and 192 kHz, and on a processor slowed 4, 6 and 12 times (at 6
and slower, a long frame can drop a few of the band's notes); sound checks of 150 ms early and 550 ms
late, and a creature won dead on after each; three minutes of party, with no drift and no growth in
memory; full storage, which is owned up to; Back, and a hidden tab; keys in "Start over?"; and links
with tracking parameters, a fragment or escapes. I found no lost band, and saw no proved claim fail.

For whoever tests freezes: DevTools' `Input.dispatchTouchEvent` holds each touch for two frames, so a
good tap in a freeze seems to miss. With `Emulation.setEmitTouchEventsForMouse` and
`Input.dispatchMouseEvent`, the same touches are hits.

### Bugs, worst first

All three are small.

1. **Dismissing a toast during play is also a tap, and can cost a turn.**
   - Input: open a finished school bus, and press "Copy a link to your band". Press Right, start the
     church bus at once, and hit the mirror's first note. Then click or touch the toast's ×.
   - Right: the toast goes, and the turn stays. README.md says "A touch on a button does only that
     button's job."
   - Seen: there's a flop, and the tendril goes from one turn to none. At the party, where the toast
     is usually seen, the same × only rustles.

2. **After a double press on Pause, Space doesn't carry on.**
   - Input: start a game, and click or touch Pause twice in the same spot, 90 or 250 ms apart. Then
     press Space.
   - Right: the count-in. The page says "Press Space or touch anywhere to carry on."
   - Seen: Space opens Sound check. Likewise, press the mouse on Start over during play, and slide off
     it before letting go. The next Space isn't a tap: it pauses, and asks "Start over?".

3. **The party doesn't fit a short, upright screen.** This is only cosmetic.
   - Input: at 320 × 454, as on a small phone with its browser's bars showing, open a finished band
     whose parts are 25 ms early. Wait for the party, and pause.
   - Right: it fits, as it does at 568 × 320, and the line-up says how early each part is.
   - Seen: Carry on runs off the left edge, and "Copy a link to your band" off the right. The eight
     timings are printed over each other, and can't be read. At 375 × 500 the page is also wider than
     the screen. The buttons still work.

### For the owner to decide

- **Sound check gives a wrong answer for sound that's 600 ms late or more.** Taps that are steadily
  620 ms late get "Done. The game allows for your taps landing 180 ms early." Sixteen such taps on the
  church bus's mirror then leave it with no turns. Neither the page nor README.md gives a limit.
- **Start over can clear a creature that was won after it asked.** Open a band of one in two windows,
  and press Start over in the first. Win the katydid in the second, and then confirm in the first.
  Both creatures are erased. The katydid had only been "shown" behind the dialog.
- **Sound check goes on knocking in a hidden tab,** though the game itself pauses there.
