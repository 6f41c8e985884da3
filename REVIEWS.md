# Reviews

## 2027-01-08, after More time (0e37458)

Three small bugs, two in the controls and one on the front page. None was found in the timetable, the physics, the score or the records.

### Bugs, worst first

**1. During a drag, a second finger can't press Turn, Hurry, Pause or Mute.**
- Input: an Opening night on a touch screen of 390 by 844 (Chromium's emulation, not a real phone). The piano is down in the middle, and the table is in hand. One finger drags the table above the piano. A second taps Turn, and then the first lets go.
- Right: the table is turned, and 2.95 m stands, as it does if Turn is tapped before the drag. README.md gives these buttons as the way to play by touch, they aren't greyed out, and a mouse can turn a piece during a drag.
- Seen: the tap does nothing. The table goes down upright, and 2.00 m stands. Hurry, Pause and Mute are ignored too, though More time, in the same row, takes the tap. Letting go sets the piece down, so once a drag has begun there's no way to turn that piece or stop its time.

**2. Holding Escape a little too long ends the pause that it began.**
- Input: an Opening night, with the second piece in hand. At count 3, hold Escape until the key repeats (half a second here), let go, and wait five seconds.
- Right: the band is still holding at 3, as it is when P is held in the same way. README.md gives both keys for Pause, and says that a pause stops a piece's time.
- Seen: the Interval card opens, and closes on the first repeat. The show runs on to count 8, and the piece is withdrawn to lost property.

**3. The front page says that a piece is in the pit while its photograph shows it hanging on a drum.**
- Input: a Rehearsal that begins with the piano and the table. Set the piano down in the middle. At 53.5, set the table down upright, 2.1 m right of the middle, and do nothing more. It tips over and hooks round the six-drum.
- Right: nothing is reported in the pit, since nothing ever reaches it. The table is still there at the curtain, and the six-drum reads 28 kg.
- Seen: "The orchestra pit had already taken delivery of 1."

### For the owner to decide

README.md gives both of these, and the page does as it says.
- The pieces that arrive on 11, 17, 29 and 41 can never have more time, even with all three presses left. Those are the ones that arrive just before twelve, eighteen, thirty and forty-two. The ticket doesn't name this refusal, which keeps the rule that the next piece has a whole count.
- The piece that arrives on 43 is refused a second press until 47 has gone by, even with nothing in lost property. The button is greyed out with presses left and no piece waiting.

### What was tried

- 24 random Opening nights in the built page, checked every tenth of a count against a timetable written afresh: arrivals, deadlines, returns, a whole count in hand, and when More time is granted or greyed out. There was no difference.
- 3,000 random shows of both kinds in the rules alone, with pieces turned, hung over the ends and slid under others. None panicked. At rest, the drums carried all the weight to within 2 kg, and no overlap that was sampled was over 2 cm. Between strikes and new pieces, the energy never rose more than 6.5 joules. Eight were still moving when the 15 seconds ran out, and each came to rest later at the height that it had scored. In the three that were looked at, a hooked piece was swinging.
- Chromium's own mouse, touch and key events: double clicks, long presses, a drag past a withdrawal or onto a button, and keys after a button is greyed out.
- Storage that's full or blocked, two tabs that both finish, a reload, and saving the front page.
- One show in real time, with the real sound suspended and then resumed. Nobody listened to it.
- Pictures of each screen at 390 by 664, 320 by 480, 667 by 331 and 844 by 340, and of play, the result and the tag at the critics' line at 1200 by 705. At 667 by 331 the buttons cover two drummers, but no drum or furniture.
