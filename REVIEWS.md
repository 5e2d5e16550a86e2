# Reviews

## 2027-01-09, of a5cc46f

I found no way to break SPEC.md's three rules, or the two that the late card's ticket says must hold.
I found three small bugs, all in how a press reaches the race.

### What I tried

All of it was on the built page, in Chromium. Times are on the race's clock, in a race's first field.

- Most of the ticket's cases, and a late card on each side of the moment its runner is written down.
- 272 races of random keys, over all five races and with new runners. The posted order, the counts,
  the stars, the cup's points and the photographs agreed with a separate calculation from the page's
  sheets and true order. Each replay showed what play had, at eight random moments. A practice with
  the same keys ended the same, and saved nothing.
- A busy moment and a replay, each in 400 random windows of the promised sizes, by mouse and by touch.
- Double presses on the buttons that change the screen, held keys, the focus after a control goes,
  two tabs, storage that's blocked or garbled, and one race in real time with the sound on.

### Bugs, worst first

The first two begin with these keys in the County Classic: Z at 11.75 s, 2 and C at 13 s, F at
20.25 s, 3 and C at 21.75 s, T at 25.5 s, 1 and C at 26.25 s, 4 and C at 29.25 s, 2 and C at 32.5 s,
F at 33 s, 3 and C at 35.5 s, and T and Z at 36 s. The photograph of 14 and 84 then shows, with its
numbers gray until 37 s.

1. **A press of Space that begins on a gray number still calls the photograph.**
   - Input: Tab to 84, press Space at 36.75 s, and let go at 37 s.
   - Right: nothing happens. README.md says that "a press that begins in that second is dropped".
   - Seen: the call counts, and can't be taken back. The results say "Number 14 beat 84, but their
     photograph was called the other way."
2. **After a mouse press is abandoned on a gray number, the next Enter on it is ignored.**
   - Input: at 36 s, press the mouse on 14, slide off it, and let go. At 38 s, press Enter, with 14
     yellow and still in focus.
   - Right: 14 is called first. README.md says that any call outside that second counts.
   - Seen: nothing happens. A second Enter makes the call.
3. **In a desk-sized window, a click on a tired runner's bubble can go to the friends' bubble.**
   - Input: in the Four Schools Cup at 1280x800, press 2 at 17 s, 3 at 19.5 s and 2 at 21.5 s. At
     24.5 s, "No swapping!" covers the left half of "Help 15". Click the "15" that still shows.
   - Right: help goes to 15, since README.md says that a click on their bubble sends it.
   - Seen: the friends say "Sorry, marshal!", and 15 stays stalled. Only the right two fifths of the
     bubble work, at 1024x768 and 1920x1080 too.

### For the owner to decide

- **Should a late card reach a runner who has been written down?** This is README.md's open question.
  In The Fun Run, swing to lane 2 at 13 s. C at 18 s wins three stars, C at 18.25 s two (27 of 28),
  and C at 24 s one (24 of 28). The briefing says that a late card is passed up "until you swing
  again", and nothing on the page tells of this earlier limit.
- **Should the head marshal warn against a swing that would save the race?** In The Fun Run, swing
  with a card to lanes 2, 1, 2, 1 and 2, at 5, 7, 9, 11 and 13 s. Swing to lane 1 at 17 s, with no
  card left. They say "You're out of cards. Another swing would go unrecorded." But going back to
  lane 2 needs no card. Staying gives 22 of 28 and one star, and going back at 18 s gives 28 of 28
  and three. A test expects those words there, so they may be deliberate.
