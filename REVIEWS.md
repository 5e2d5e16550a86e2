# Reviews

## 2027-01-09, of a5cc46f

I found no way to break SPEC.md's three rules, or the two that the late card's ticket says must hold.
I found three small bugs, all in how a press reaches the race.

### What I tried

All of it was on the built page, in Chromium. Times are on the race's clock, in a race's first field.

- Most of the ticket's cases, and a late card on each side of the moment its runner is written down.
- 272 races of random keys, over all five races and with new runners. The posted order, the counts,
  the stars, the cup's points and the photographs agreed with a separate calculation from the page's
  sheets and true order. Each replay showed what play had, at eight random moments. A practice with
  the same keys ended the same, and saved nothing.
- A busy moment and a replay, each in 400 random windows of the promised sizes, by mouse and by touch.
- Double presses on the buttons that change the screen, held keys, the focus after a control goes,
  two tabs, storage that's blocked or garbled, and one race in real time with the sound on.

### Bugs, worst first

The first two begin with these keys in the County Classic: Z at 11.75 s, 2 and C at 13 s, F at
20.25 s, 3 and C at 21.75 s, T at 25.5 s, 1 and C at 26.25 s, 4 and C at 29.25 s, 2 and C at 32.5 s,
F at 33 s, 3 and C at 35.5 s, and T and Z at 36 s. The photograph of 14 and 84 then shows, with its
numbers gray until 37 s.

1. **A press of Space that begins on a gray number still calls the photograph.**
   - Input: Tab to 84, press Space at 36.75 s, and let go at 37 s.
   - Right: nothing happens. README.md says that "a press that begins in that second is dropped".
   - Seen: the call counts, and can't be taken back. The results say "Number 14 beat 84, but their
     photograph was called the other way."
2. **After a mouse press is abandoned on a gray number, the next Enter on it is ignored.**
   - Input: at 36 s, press the mouse on 14, slide off it, and let go. At 38 s, press Enter, with 14
     yellow and still in focus.
   - Right: 14 is called first. README.md says that any call outside that second counts.
   - Seen: nothing happens. A second Enter makes the call.
3. **In a desk-sized window, a click on a tired runner's bubble can go to the friends' bubble.**
   - Input: in the Four Schools Cup at 1280x800, press 2 at 17 s, 3 at 19.5 s and 2 at 21.5 s. At
     24.5 s, "No swapping!" covers the left half of "Help 15". Click the "15" that still shows.
   - Right: help goes to 15, since README.md says that a click on their bubble sends it.
   - Seen: the friends say "Sorry, marshal!", and 15 stays stalled. Only the right two fifths of the
     bubble work, at 1024x768 and 1920x1080 too.

### For the owner to decide

- **Should a late card reach a runner who has been written down?** This is README.md's open question.
  In The Fun Run, swing to lane 2 at 13 s. C at 18 s wins three stars, C at 18.25 s two (27 of 28),
  and C at 24 s one (24 of 28). The briefing says that a late card is passed up "until you swing
  again", and nothing on the page tells of this earlier limit.
- **Should the head marshal warn against a swing that would save the race?** In The Fun Run, swing
  with a card to lanes 2, 1, 2, 1 and 2, at 5, 7, 9, 11 and 13 s. Swing to lane 1 at 17 s, with no
  card left. They say "You're out of cards. Another swing would go unrecorded." But going back to
  lane 2 needs no card. Staying gives 22 of 28 and one star, and going back at 18 s gives 28 of 28
  and three. A test expects those words there, so they may be deliberate.

## 2027-01-09, second review, of d8b3d81

I too found no way to break SPEC.md's three rules, or the late card's two. I found two bugs, both
with high contrast turned on. The code hasn't changed since the review above, so its three stand.

### What I tried

All of it was on the released page, in Chromium, which emulated the touch screen, the keyboards and
the display settings.

- 100 races, most with new runners, played by a bot that took some of the advice and made mistakes.
  The notes' times, lanes and pairs agreed with what play had shown, and the notes accounted for
  everyone on no sheet. A race had three stars just when it had no notes. Taking the advice always
  did something, apart from a call on a gray number.
- 72 more in nine windows, checking twice a second that a press on each sign, bubble, desk, photograph
  number and the cards would reach it.
- High contrast, dark mode, reduced motion and large text. Caps Lock, the number pad, and French and
  Russian keyboards. Two thumbs at once, and a double press on a bubble as it runs out.
- The briefings and the results on phones, each sort of the cup's table, the slider while the replay
  plays, and Escape after a pause for leaving the window.
- Speed and memory. A jump in a County Classic with 33 notes took 34 ms at most, and its replay kept
  time on a processor slowed six times. Half an hour of the demonstration and twelve races left 6 MB.

### Bugs, worst first

Both need high contrast (`forced-colors: active`, which Windows' contrast themes turn on, as does
Rendering in Chromium's developer tools). I saw both with a light theme and a dark one, at 900x560.

1. **With high contrast, the open lane is painted over, runners and all.**
   - Input: in The Fun Run, press 2 at 13 s and C at 16 s.
   - Right: 12, 21, 19 and 26 can be seen in lane 2, and 12 holds card 2. The ticket says that a late
     card "is drawn in that runner's hand", and the head marshal says "Watch the open lane fill."
   - Seen: a nearly solid bar of navy or cyan covers the lane. The runners' numbers and the card's are
     all but hidden, and only the tops of their heads stand clear. The bar goes wherever the rope
     does, in a replay too.
2. **With high contrast, the replay's slider is invisible.**
   - Input: in that race, go on to press 1 at 18.25 s. On the results, click the note.
   - Right: a slider "which has a mark for each note", as README.md says.
   - Seen: a blank between "15.25 s" and the step buttons, with no track, thumb or mark.

### For the owner to decide

- **Should two thumbs work at once?** In The Fun Run at 844x390, at 13 s, touch lane 2, and touch the
  cards just before the first thumb lifts. Both taps are lost, so the rope doesn't even swing. That's
  how the browser treats buttons, but a swing and then a card invites it, on a phone on its side.
- **Should there be a way to give up a practice and keep the real run?** Its pause menu has only "All
  races", "Start over" and "Carry on". The first two drop the real run's results and replay without
  warning, so the only way back is to play the practice to its end.
- **Should a briefing open at its top?** One that's too long for the window opens scrolled to its
  foot. With no stars yet, Junior Trials at 660x330 opens past its title and the lessons on the rope
  and the cards. They can be scrolled back to.
- **Should the letter keys work on a keyboard that isn't Latin?** With a Russian layout, the keys
  marked R and P did nothing. With a French one, the lanes' digits need Shift.
- **Should the head marshal say "All in hand" while the line is blocked?** In the County Classic,
  press 2 and C at 24 s. They say it while "Line blocked" climbs from 1.8 s to 3.5 s, past the limit
  for two stars.
