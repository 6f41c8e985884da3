# Still Standing at Sixty

A one-minute game on a 2D canvas. Five drummers strike every 2nd, 3rd, 4th, 5th and 6th count, and you stack thirteen pieces of furniture on their drums. Weight muffles a drum. On sixty all five strike, a flashbulb catches the tower in the air for the front page, and you score the height that's still standing when it has come down. On an opening night the pieces come with deadlines, and critics measure the tower on twelve, twenty and thirty.

It's written in Stet, whose pages are experimental. It has been tried only in Chromium.

    stet run --watch       # serves it on port 8080, with Node 22.15 or later
    stet test --scripts    # needs Chromium
    stet prove

## How to play

| To | Mouse | Touch | Keys |
|-|-|-|-|
| Move the piece | Point | Drag | Arrows |
| Turn it | Right-click or Control-click | Turn | R |
| Set it down where its ghost is | Click | Let go | Space |
| Triple the tempo, until count 57 | Hurry | Hurry | H |
| Add two counts to the piece in hand, on an opening night | More time | More time | T |
| Pause | Pause | Pause | P or Escape |

- The playbill offers an **Opening night**, which has deadlines and critics, and a **Rehearsal**, which has neither. Encore and Start over repeat the same kind, and the result and the Interval card lead back to the playbill.
- Every show has the same pieces, partly shuffled, and the first piece starts the count. In a Rehearsal, each of the others comes to hand a count after the last was set down, and a fallen piece is gone for good.
- A second finger can tap any button in the row during a drag. The drag carries on, except that Pause ends it with the piece still in hand. A tap acts once, as it's lifted, and not at all if the finger has slid off or the button is greyed out.
- However long a key is held, that's one press, except that the arrows glide. With Control, Command or Alt, neither P nor Escape begins or ends a pause, and P is left to the browser.
- A show pauses when you leave its window, tab or page, even if it's muted. If the browser brings the page back, as Forward may, the show is paused and silent until you carry on, and no note that was cut off is finished. A page that's loaded afresh has the playbill.
- A piece is lowered from where you hold it, so a trunk can go under a table.
- The dial shows every beat to come, and the words under it name the drums that strike next. A drum strikes when its lamps are full, and its chevrons show how hard.
- Slower drums kick harder, and so do drums that strike together. A drumhead kicks hardest at its middle, and 120 kg halves its kick.
- A drumhead reaches 2 cm, both to kick and to be muffled, so a rocking tower can't dodge its beat.
- Weight softens the drumhead, and not always the tower. Muffling one of several drums that strike together may tip a tower more, and that's your risk.
- A piece weighs on whatever holds it up: more on a wider support, and more on the side where it's loaded. A wedged piece weighs on the pieces that grip it.
- A strike waits for a fair wind-up, even if repeated stalls hold the count still.
- No drum strikes on fifty-nine, and the wind-up for sixty is heard in its second half.
- Sixty throws up every piece that stands on the drums, directly or through others, with a fixed lift as well as the kicks, so that no weight can hold a tower down.
- Nothing is hoisted for the photograph. Such a piece may be down in the flash only if it's hooked round an end drum, is clamped by one that is, or has been knocked or spun back since it leapt.
- A Rehearsal's front page counts the pieces that had reached the orchestra pit by the flash. One that's hanging or still falling hadn't.
- After the freeze the front page moves aside. The camera then pulls back and moves over as far as it has to, so that the page covers neither the drums nor any furniture that's in sight.
- "Standing" keeps the height from before the leap until the curtain.
- Furniture that's still moving 15 seconds after the freeze ends is measured as it stands.
- Your best height in each kind of show is kept in the browser, and the front page can be saved as a picture. A record from before there were two kinds is the Rehearsal's.

### Opening night

Deliveries:
- The first piece has no deadline. The others arrive on 1, 7, 11, 13, 17, 19, 23, 29, 31, 37, 41 and 43, which the dial marks.
- Pieces come to hand in order of arrival, upright, and never sooner than a count after the last was set down or withdrawn.
- A piece that isn't down six counts after it arrived is withdrawn, unless it's been given more time. A drag that was holding it sets nothing down, though one that began after the withdrawal can set down the next.
- Hurry switches off whenever a piece comes to hand, and none of that piece's time goes by at the hurried tempo. As with any change of tempo, a wind-up that's under way is given again.
- Arrivals and withdrawals make no sound.
- A pause stops a piece's time. After Carry on you can set it down at once, except that for 350 ms a click or tap on the spot that you just pressed is taken for a double click.

More time:
- It adds two counts to the deadline of the piece in hand, at once, and a drag carries on. You have three each night, and may spend several on one piece. The button shows how many remain.
- The time belongs to that arrival alone. No other deadline moves, and a piece that comes back from lost property has six counts again.
- It makes no sound and leaves Hurry as it is. Arrivals, critics, stars and records are as usual.
- A press that can't be granted changes nothing and isn't spent, and the button is greyed out meanwhile. That's so with none left, with an empty hand, for the first piece, during a pause, and where the deadline would pass fifty-nine.
- It's also refused where the next piece could be left with less than a whole count in hand, whether or not that piece has arrived yet. So the pieces that arrive on 11, 17, 29 and 41 can't have more time, those on 7, 13, 19 and 37 can have it once, and those on 1, 23 and 31 twice.
- A turn of lost property's counts as a next piece until it has gone by, even while nothing is lost, since something may yet fall. So the piece that arrives on 43 can have more time once, again if 47 brings nothing, and a third time if 49 doesn't either.

Lost property:
- A piece joins it when it's withdrawn or reaches the orchestra pit. Ties go in the order of the original delivery.
- On 47, 49 and 53, the piece that has been there longest arrives again, like any other. A piece that joins on that very count is in time. If there's nothing there, that turn is gone.

The critics:
- They read the standing height as the drums strike on 12, 20 and 30, and again a count later, before any strike. The lower reading is the mark.
- A mark of at least 3.00 m on 12 earns a star, as does 5.00 m on 20, and 7.00 m on 30. A score of at least 9.00 m earns a fourth. Each star stands by itself, and is never taken back.
- Their next target is a line across the stage, and the camera pulls back to keep it in view. After the mark for 30, it's the score's 9.00 m. The tag with your counts left drops below their words wherever the two would meet.
- The best height and the most stars are kept separately, each from any show that reached its curtain. The front page reports what's in lost property, and prints the stars once the curtain has fallen.

### If the browser stops the sound

- An unmuted show pauses, as it does when you leave the window. A muted show goes on.
- Carry on and Unmute each ask for the sound again. If there's none to be had, the show runs to its end without it.
- One loss pauses the show once at most, and the moment that sound takes to start is no loss. After such a pause, the sound counts as back once the band has played a quarter of a second with it. If it stops again sooner, that's the same loss.
- A note that falls due while the sound is stopped is never played, and nor is the rest of one that was cut off.
- If the sound comes back during a wind-up, that wind-up is given again, and its strike waits for it.

## The rules that it keeps

The proofs are about the code in rules/, and say nothing of a call that panics or never ends. No rule below relies on a check at run time. A *tick* is the game's smallest step, and a count has 240. A *wind-up* is the warning that a drum is about to strike.

These jobs are only tested, though several rules depend on them:
- All that the page does with the rules: the controls, the picture, the sound, the newspaper and the saved records.
- Where a piece is set down, and how furniture moves once it's disturbed.
- Finding what touches what, how much weight is on each drum, and how high the tower stands. Pieces touch if they're within 2 mm, or will be by the end of the tick. A piece is on a drum if it's within 2 cm.

**Every jolt comes from a beat that you can see and hear approaching.**
- Proved: every strike has a wind-up half a count ahead, and lands on its own count. None is skipped, and a show can't end by itself before the last.
- Proved: however slow or hurried the frames are, a strike lands at least 125 ms after its wind-up, by the frames' own clock. After an interruption, or a sudden stall of half a second, the wind-up is given again and the strike waits for it. The compiler checks that the page can't move the count on in any other way.
- Proved: otherwise the band keeps time, except that a frame plays at most 250 ms, and a hurried frame stops as one of an opening night's pieces comes to hand.
- Proved: furniture is moved only by the physics, one step a tick, and by one jolt as a beat lands. That jolt comes from the same beat that the page is given to draw and sound. It uses the weights of that moment, so a piece that's set down after the wind-up still muffles it. Setting a piece down moves no other, and gives it no speed.
- Only tested: that every drum's wind-up is drawn and sounded, and that a pause, unmuting, the sound's return and a change of tempo each count as an interruption.
- Only tested: that the physics hides no shove of its own for furniture that's already moving. In the air a piece feels only gravity and drag. In sixteen careless shows, between strikes and new pieces, no tick adds 3 joules, and the energy never gets a joule above its peak of the half second before. None of 320 jams gains any energy.

**An undisturbed stack stays perfectly still.**
- Proved: once the game counts a stack as being at rest, it stays exactly as it is until another piece touches it or a drum under it strikes. Two things never count as touching if the boxes around them are more than 3 cm apart.
- Only tested: that stacks do come to rest, both low heaps and tall towers. A stack counts as being at rest when it has hardly moved for a quarter of a second. A piece that hangs by a hook can swing for over 15 seconds first.

**More weight on a drum always softens its kick.**
- Proved: each extra kilogram on a drum makes its head strike more slowly, but never stops it. That holds for every drum and every strike, whatever is on the other drums, up to 1,000 kg. All the furniture weighs 510.
- Only tested: that a slower head throws the furniture less. On forty careless heaps, at rest and rocking, a trunk on top never lightens a drum, and weight on a drum that strikes alone softens the jolt to every piece, in proportion to the kick. Of the feet that are struck, the slowest leaves within 5 cm/s of its drumhead's speed. A rare wedged heap misses that: the worst of 200 others was out by 10 cm/s.
- Not promised: that every tower moves less. Weight can shift a tower's pivot, and when drums strike together, muffling just one of them can tip or twist the tower more.

**On sixty all five strike, and you score what's standing afterward.**
- Proved: no drum strikes on fifty-nine, and all five strike on sixty and on no other count. Nothing can be set down after that, nothing moves during the freeze, and the score is measured as the curtain falls.
- Only tested: the leap. Each piece that was at rest has to have 10 cm of air under it in the flash, less whatever height it lost by being hooked, clamped, knocked or spun.

**On an opening night, each piece is in exactly one place.**
- Proved: every piece of the delivery is listed just once, as still to come, waiting or in hand, on the stage, or in lost property, and nothing else is listed. Pieces join the end of lost property, with ties in the order of the delivery.
- Only tested: that a delivery has thirteen pieces, and that those listed as on the stage are the ones that really are.
- Only tested: the timetable as a whole, which says when each piece arrives, reaches your hand, is lost and comes back. It's compared with a plain model, with and without More time.

**Every piece that arrives stays in your hand for a whole count, unless you set it down sooner.**
- Proved: a piece has at least a count left when it comes to hand, however More time is used. It stays until its deadline, which is never after fifty-nine, and only a piece in hand is ever withdrawn. If it comes during a hurried frame, that frame uses none of its time.
- Only tested: that each arrival does reach your hand, in its turn. So is the page's part: switching Hurry off, calling off a withdrawn piece's drag, and taking a press straight after Carry on.

**Arrivals, withdrawals and critics never move the furniture or change a beat.**
- Proved: the beats and the furniture obey the same proved rules in both kinds of show, and those leave nothing else a way to move them.
- Only tested: that arrivals and withdrawals are silent. Four careless opening nights are also replayed as rehearsals, with and without More time, and have the same beats and end with the same pile.

**More time never moves the furniture or changes a beat, and no night grants it more than three times.**
- Proved: a granted press adds two counts to the piece in hand, spends one of the night's three, and changes nothing else. A refused press changes nothing at all. Nothing else spends one or gives one back, and a rehearsal grants none.
- Proved: a piece's deadline starts six counts after it arrives, even if it's back from lost property.
- Proved: once the count has started, a press is granted just when you have one left, there's a piece in hand, the new deadline is no later than fifty-nine, and every later piece would still have a whole count. Each turn of lost property's that's still to come counts as a later piece, even while nothing is lost.
- Only tested: that it's refused for the first piece and during a pause, that it's silent, that Hurry is left as it is, and that a drag carries on.

**The critics mark what's standing, and no star is taken back.**
- Proved: each mark is the lower of two readings, one on its count and one on the next, each taken before any jolt. The last mark is the score. A mark has a star just when it reaches its target. A mark never changes, and the stars never get fewer. A rehearsal gets no marks.

**One tap or key press acts once at most, and a paused show goes on only when you ask.**
- Only tested: each button in the row, by a click, a tap and a second finger, and the repeats of each key but the arrows, on the stage, the row and the Interval card. The fingers are Chromium's emulated ones, and it hasn't been tried on a phone.

**No piece loses time, and no beat lands, while you're away or paused.**
- Only tested: test/leaving.mjs has Chromium go Back and Forward at eight moments of a show, and listens for any note that's taken up again.

**The front page hides nothing that's standing, and reports in the pit only what was there.**
- Only tested: test/front-page.mjs measures what's painted of eight towers, the tallest of 10.90 m, all through the fall in one window, and at the result in five or more, from 320 to 2,560 pixels wide. In forty shows, the count of the pit is compared with the crashes that were heard.

**Where there's sound, you hear each beat coming, and hear that weight has muffled it.**
- Only tested: which notes are played, and that weight makes a drum's note quieter, shorter and duller. test/sound.mjs records what Chromium's Web Audio makes of them, for the two-drum alone. On a fresh page its wind-up is heard, and then a louder strike, which the piano muffles in all three ways. Nobody has listened to it.

**You never hear a note that fell due while the sound was stopped, and no browser keeps you from finishing by withholding it.**
- Proved: only the decision to pause. It's taken just when sound that was running is lost during an unmuted show. It isn't taken again until the band has played 250 ms with unbroken sound. So silence, and sound that's starting, never call for a pause.
- Only tested: noticing that the sound has stopped, the pause itself, asking for the sound again, dropping notes, and playing to the score without sound. test/lost-sound.mjs and test/withheld-sound.mjs have the chosen cases, and test/fickle-sound.mjs plays eight random shows. Chromium renders the sound, but in all but one case the test decides when it stops and starts. It hasn't been tried on a phone.

## The code

The page is in site/src, and the scripts that listen to it and measure it are in test/.

- rules/ has the game and its physics, with no vars or views. Begin at show.stet. deliveries.stet keeps track of the pieces, critics.stet gives the marks, conductor.stet turns the page's frames into the show's ticks, and hearing.stet decides when lost sound pauses it.
- paint/ draws the stage, and press/ makes the newspaper. The style sheet marks the clearing beside it, and camera.stet fits the furniture into that.
- play.stet holds the state. stage.stet has the frame loop and the pointer, and app.stet puts the views together.
- voices.stet turns the rules' cues into notes, which speaker.stet plays.

The page uses Stet's look, dialog and icons. It leaves out widgets/shortcuts, which runs a command when a key is pressed, because the arrows also have to be followed while they're held and when they're released. It also leaves out extra/data_table for the result's marks, which are a fixed list of four with nothing to sort or search, and have to fit above the stage on a phone.
