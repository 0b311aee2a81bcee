# Reviews

## 2027-01-08, at 756c4ab

I played the built site in headless Chromium, in real time, with its own keys, simulated fingers and
Web Audio. I read the times and volumes that it gave Web Audio, and didn't listen.

These were right: a whole game on the tour bus with 300 ms of lag, random wobbles, skipped notes and
Loud band switched at random (every creature within 1 ms of its taps, no drift, one toot); a sound
that stops in a held phrase; keys in and behind Sound check; cut, huge and mislabeled links; junk
settings; blocked storage; and a browser that's killed just after a win. I saw no proved claim fail.

### Bugs, worst first

1. **A tap also presses a button that appears under the finger.**
   - Input: on a fresh 390 × 800 touch screen, win the mirror with 90 ms touches on the empty sky at
     (223, 38), just left of Loud band.
   - Right: the last touch swallows the mirror, and the bullfrog's solo plays. The page says "tap
     anywhere", and no button was there when the finger landed.
   - Seen: the mirror is swallowed, and the same touch presses the new Start over button. The game
     pauses, the solo is cut off, and the page asks "Start over on the school bus?".
   - Likewise, at 320 × 568 with a finished school bus, touch (160, 85) from 40 ms before the party
     starts until 50 ms after. The party stops, and the page is on the church bus, waiting.

2. **A freeze during a count-in loses the count-in, and with it the phrase that was being held.**
   - Input: hit the mirror 14 times, so that it's tight with two notes held. Press Escape, then Space,
     and block the page for 2.2 s at once.
   - Right: another count-in. README.md says that you're counted in again "if the page freezes and
     misses one of the rattle's notes".
   - Seen: one of the count-in's four knocks plays, and the other three never do. The next note is
     judged from memory under a second after the freeze. A player who's still waiting for the count-in
     loses both held notes, and a turn.

3. **A save that can't be read isn't always owned up to.**
   - Input: a player has two creatures saved by an earlier version (`kudzu-band` in `:local`), and a
     newer band of eight (`kudzu-band` in `:unsent`) that's been cut to 90 characters. Open the page.
   - Right: it says that the saved band couldn't be read, as README.md promises.
   - Seen: "Welcome back. You've swallowed 2 of the bus's 8 rattles", and no warning. The damaged text
     is still set aside at the next save.
   - With only the damaged save, opening the broken link `?bus=tour` says "here's your own bus" of an
     empty one, and nothing of the save.

4. **The last rattle doesn't fit a phone that's 320 pixels wide.** This is only cosmetic.
   - Input: play the spring in the last seat at 320 × 568.
   - Right: it fits, as the rattle before it does.
   - Seen: the page is 325 pixels wide, and the last berry and the end of the hint are cut off. It
     fits at 344. In the line-up, the longer names also run into each other at 320.

### For the owner to decide

- **A good tap after a count-in can cost the held phrase.** On the school bus, hit the buckle 20
  times, pause and carry on. Listen to the count-in without tapping, and tap the note that's due 50 ms
  early. That tap only rustles, the note is missed, and 18 turns with two held notes become 17 with
  none. README.md names the free tap, but not this cost.
- **Loud band isn't at 60 for most of the last tendril,** though the ticket asks for 60 throughout. On
  the school bus's spring it's 59 after the fifth hit, falls to 30 by the twentieth, and jumps back to
  60 at the next. This is README.md's open question.
- **A band that was cleared can come back.** Open a band in two tabs, and Start over in one. The other
  still shows it, and its next win saves it again and moves the first tab back to it. A browser that's
  killed a second after Start over also reopens showing the cleared band, until it's reloaded.
- **A pause between a solo's end and the next rattle's first note replays the solo as its count-in.**
  The stop arm is then at 10, under the bullfrog at 100, until just before it's due. There are no
  turns to lose yet.
