# Reviews

## 2027-01-08, after More time (0e37458)

Three small bugs, two in the controls and one on the front page. None was found in the timetable, the physics, the score or the records.

### Bugs, worst first

**1. During a drag, a second finger can't press Turn, Hurry, Pause or Mute.**
- Input: an Opening night on a touch screen of 390 by 844 (Chromium's emulation, not a real phone). The piano is down in the middle, and the table is in hand. One finger drags the table above the piano. A second taps Turn, and then the first lets go.
- Right: the table is turned, and 2.95 m stands, as it does if Turn is tapped before the drag. README.md gives these buttons as the way to play by touch, they aren't greyed out, and a mouse can turn a piece during a drag.
- Seen: the tap does nothing. The table goes down upright, and 2.00 m stands. Hurry, Pause and Mute are ignored too, though More time, in the same row, takes the tap. Letting go sets the piece down, so once a drag has begun there's no way to turn that piece or stop its time.

**2. Holding Escape a little too long ends the pause that it began.**
- Input: an Opening night, with the second piece in hand. At count 3, hold Escape until the key repeats (half a second here), let go, and wait five seconds.
- Right: the band is still holding at 3, as it is when P is held in the same way. README.md gives both keys for Pause, and says that a pause stops a piece's time.
- Seen: the Interval card opens, and closes on the first repeat. The show runs on to count 8, and the piece is withdrawn to lost property.

**3. The front page says that a piece is in the pit while its photograph shows it hanging on a drum.**
- Input: a Rehearsal that begins with the piano and the table. Set the piano down in the middle. At 53.5, set the table down upright, 2.1 m right of the middle, and do nothing more. It tips over and hooks round the six-drum.
- Right: nothing is reported in the pit, since nothing ever reaches it. The table is still there at the curtain, and the six-drum reads 28 kg.
- Seen: "The orchestra pit had already taken delivery of 1."

### For the owner to decide

README.md gives both of these, and the page does as it says.
- The pieces that arrive on 11, 17, 29 and 41 can never have more time, even with all three presses left. Those are the ones that arrive just before twelve, eighteen, thirty and forty-two. The ticket doesn't name this refusal, which keeps the rule that the next piece has a whole count.
- The piece that arrives on 43 is refused a second press until 47 has gone by, even with nothing in lost property. The button is greyed out with presses left and no piece waiting.

### What was tried

- 24 random Opening nights in the built page, checked every tenth of a count against a timetable written afresh: arrivals, deadlines, returns, a whole count in hand, and when More time is granted or greyed out. There was no difference.
- 3,000 random shows of both kinds in the rules alone, with pieces turned, hung over the ends and slid under others. None panicked. At rest, the drums carried all the weight to within 2 kg, and no overlap that was sampled was over 2 cm. Between strikes and new pieces, the energy never rose more than 6.5 joules. Eight were still moving when the 15 seconds ran out, and each came to rest later at the height that it had scored. In the three that were looked at, a hooked piece was swinging.
- Chromium's own mouse, touch and key events: double clicks, long presses, a drag past a withdrawal or onto a button, and keys after a button is greyed out.
- Storage that's full or blocked, two tabs that both finish, a reload, and saving the front page.
- One show in real time, with the real sound suspended and then resumed. Nobody listened to it.
- Pictures of each screen at 390 by 664, 320 by 480, 667 by 331 and 844 by 340, and of play, the result and the tag at the critics' line at 1200 by 705. At 667 by 331 the buttons cover two drummers, but no drum or furniture.

## 2027-01-08, a second look (00b7143)

The code is as the review above found it, so its three bugs weren't tried again. This one looked at tall towers, leaving the page, other windows and slow machines. It found two more small bugs, and none in the physics or the score.

### Bugs, worst first

**1. Leaving by the browser's Back doesn't pause the show.**
- Input: an unmuted Opening night in Chromium, reached from another page. Set the first piece down and keep the second. Go Back just as six strikes, wait five seconds, and go Forward.
- Right: the Interval card is up, the piece has about a count left, and nothing is heard. README.md says that a show pauses when you leave the window or the browser stops the sound, and that the rest of a note that was cut off is never played. Switching tabs does pause it.
- Seen: the sound and the count stop while you're away, but there's no Interval card. The show runs as soon as the page is back, the rest of six's strike is played, and within about a second the piece is in lost property. A muted show doesn't pause either, nor one on an emulated phone.

**2. On a phone, the front page hides the top of a tower on the two-drum.**
- Input: an Opening night at 390 by 664, whose pieces begin trunk, piano, table, bed. Set the trunk down in the middle of the two-drum. Let the rest be withdrawn, and set the three that come back on it, upright, at 52.5, 54.5 and 56.5.
- Right: all 3.48 m can be seen at the result. Opening night's ticket (274b339) asks that it fit a phone 390 pixels wide "without hiding the tower".
- Seen: the front page covers about the top meter, which is most of the bed, and can't be moved or closed. In a Rehearsal of the same pieces it covers the top of the bed's headboard, during the landing too.

### For the owner to decide

- While the tower comes down, "Standing" keeps its height from before the leap, which can last 15 seconds. It read 13.10 m over a tower that was down to 10.84 m. That may be meant as suspense, but README.md doesn't give it.
- Control-P on the Interval card ends the pause, as P does, though the game ignores it during play. Someone who pauses to print the front page would set the band going. No real print dialog was opened.
- A strike waits for its wind-up after every sudden stall, with no limit. With frames that took 550 and 50 ms in turn, the count was still at 1 after a minute. Those frames were made up: Chromium, slowed 6 and 20 times, gave steadily long frames, and the count went on.

### What was tried

- 3,000 Rehearsals in the rules alone, each built as one column, up to 14.80 m high and falling at up to 19 m/s. None panicked, and no piece passed through a drum. Overlaps reached 3 cm for an instant, and 2 mm at rest. At rest, nothing floated, and the drums carried all the weight to within 2 kg.
- Six of those shows again in the built page, by keys alone. Five scored the same, from 12.79 to 14.32 m. The sixth can fall either of two ways on a rounding error, in the rules too.
- 3,000 balanced towers with no beats, half with early pieces moved to the top, as lost property allows. No piece strayed by a centimeter, and every tower came to rest.
- The four drums whose sound no test records. A trunk makes each strike quieter, shorter and duller in Chromium's output, though only a little for the four-drum and the six-drum, which never strike alone. Nobody listened to it.
- Each way of ending a pause, double clicks on Pause and behind its card, Tab, a pen, turning a phone during a drag, and a tap on More time during frames of up to 1.2 seconds, which spent just one.
- Pictures of the playbill, play, a pause in the freeze and the result at 768 by 1024, 1024 by 768, 683 by 650 and 2560 by 1080, and in dark mode and forced colors.
