# Still Standing at Sixty

This is a one-minute game for the browser, in which you build the tallest tower that can survive a band. Five drummers strike every 2nd, 3rd, 4th, 5th and 6th count, and you stack thirteen pieces of furniture on their drums. Each beat jolts what rests on that drum, and weight muffles it. On sixty all five strike, and a flashbulb freezes the tower in the air for a newspaper's front page. You score the height that's still standing when it has come down.

## Run it

The game is written in Stet, whose pages are experimental, and it has been tried only in Chromium. With Stet and Node 22.15 or later, run this in the project's folder, and open http://127.0.0.1:8080.

    stet run --watch

## Play a first show

Leave the mouse alone for this one, so that each piece stays over the middle drum.

1. Press Tab and then Enter to choose **Rehearsal**.
2. The first piece hangs on a rope. If it isn't the table, press P, Tab and Enter to start over, until it is.
3. Press Space to set the table down. The first piece starts the count, which goes up once a second.
4. The piano and a trunk come next, in either order. Press Space as each appears, and "Standing" reads 2.58 m.
5. Leave the other pieces, and watch the drums. Half a count before a drummer strikes, you hear a rising warning, which is called the *wind-up*.
6. On sixty the tower leaps, and the front page appears. When the tower has landed, the curtain falls and you score 2.58 m.

Then choose Encore, and build higher with these controls.

| To | Mouse | Touch | Keys |
|-|-|-|-|
| Move the piece | Point | Drag | Arrows |
| Turn it | Right-click or Control-click | Turn | R |
| Set it down where its ghost is | Click | Let go | Space |
| Triple the tempo, until count 57 | Hurry | Hurry | H |
| Keep the piece longer, on an opening night | More time | More time | T |
| Pause, which brings up the Interval card | Pause | Pause | P or Escape |

The dial shows every beat to come, and the words under it name the drums that strike next. A drum strikes when its lamps are full, and its chevrons show how hard.

When you're ready, choose **Opening night** on the playbill, which is the first screen. There the pieces come with deadlines, and critics give stars for the tower's height. A piece that's late, or falls off the stage into the orchestra pit, goes to *lost property*, and may come back. A Rehearsal has no deadlines, critics or lost property.

## What is proved, and what is only tested

Stet's prover shows that these rules hold in every possible show:
- Every strike has its wind-up, and nothing but the physics and the beats moves the furniture.
- A stack that has come to rest stays perfectly still until something disturbs it.
- More weight on a drum always makes its head strike more slowly.
- All five drums strike on sixty, and the score is measured as the curtain falls.
- On an opening night, each piece is listed in exactly one place, a piece that reaches your hand can stay there a whole count, and no star is taken back.

These jobs are only tested, though several of the proved rules depend on them:
- Tests check all that the page does with the rules, which is the controls, the picture, the sound, the newspaper and the saved records.
- They check where a piece is set down, and how furniture moves once it's disturbed.
- They check the finding of what touches what, how much weight is on each drum, and how high the tower stands.

The proofs are about the code in site/src/rules, and say nothing of a call that panics or never ends. None relies on a check at run time. Nobody has listened to the sound or tried the game on a phone, and the tests' fingers are Chromium's emulated ones.

    stet prove             # checks the proofs
    stet test --scripts    # runs the tests, and needs Chromium

## The finer rules

A rule that's marked **Proved** is proved, and all the others are only tested. A *tick* is the game's smallest step, and a count has 240.

### Shows and records

- Every show has the same pieces, partly shuffled. A piece is lowered from where you hold it, so a trunk can go under a table.
- In a Rehearsal, each piece comes to hand a count after the last was set down, and a fallen piece is gone for good.
- Encore and Start over repeat the same kind of show. The result and the Interval card lead back to the playbill.
- The browser keeps your best height in each kind of show and, separately, your most stars. Each can come from any show that reached its curtain. A record from before there were two kinds is the Rehearsal's.

### Presses and pauses

- One tap or key press acts once at most. However long a key is held, that's one press, except that the arrows glide.
- A tap on a button acts as it's lifted, and not at all if the finger has slid off or the button is greyed out. A second finger can tap any button in the row during a drag. The drag carries on, except that Pause ends it with the piece still in hand.
- With Control, Command or Alt, neither P nor Escape begins or ends a pause, and P is left to the browser.
- A show pauses when you leave its window, tab or page, even if it's muted. No beat lands and no piece loses time during a pause, which ends only when you ask.
- If the browser brings the page back, as Forward may, the show is paused and silent until you carry on. A page that's loaded afresh has the playbill.
- For 350 ms after a show starts or carries on, a click or tap on the stage is taken for half of a double click. Once an opening night's count has started, that goes only for the spot that you just pressed, so you can set a piece down at once.

### Beats and wind-ups

Every jolt comes from a beat that you can see and hear approaching.
- **Proved:** every strike has a wind-up half a count ahead, and lands on its own count. None is skipped, and a show can't end by itself before the last.
- **Proved:** however slow or hurried the frames are, a strike lands at least 125 ms after its wind-up, by the frames' own clock. After an interruption, or a sudden stall of half a second, the wind-up is given again and the strike waits for it, even if repeated stalls hold the count still. The compiler checks that the page can't move the count on in any other way.
- **Proved:** otherwise the band keeps time, except that a frame plays at most 250 ms, and a hurried frame stops as one of an opening night's pieces comes to hand.
- Every drum's wind-up is drawn and sounded. A pause, unmuting, the sound's return and a change of tempo each count as an interruption.

### Jolts and stillness

- **Proved:** in both kinds of show, furniture is moved only by the physics, one step a tick, and by one jolt as a beat lands. So arrivals, withdrawals and critics never move it or change a beat. Setting a piece down moves no other, and gives it no speed.
- **Proved:** a jolt comes from the same beat that the page is given to draw and sound. It uses the weights of that moment, so a piece that's set down after the wind-up still muffles it.
- **Proved:** once the game counts a stack as being at rest, it stays exactly as it is until another piece touches it or a drum under it strikes. Two things never count as touching if the boxes around them are more than 3 cm apart.
- Pieces touch if they're within 2 mm, or will be by the end of the tick.
- Low heaps and tall towers do come to rest, which is when they've hardly moved for a quarter of a second. A piece that hangs by a hook can swing for over 15 seconds first.
- The physics hides no shove of its own for furniture that's already moving. In the air a piece feels only gravity and drag.

### Kicks and weight

- Slower drums kick harder, and so do drums that strike together. A drumhead kicks hardest at its middle, and 120 kg halves its kick.
- A drumhead reaches 2 cm, both to kick and to be muffled, so a rocking tower can't dodge its beat.
- A piece weighs on whatever holds it up, more on a wider support, and more on the side where it's loaded. A wedged piece weighs on the pieces that grip it.
- **Proved:** each extra kilogram on a drum makes its head strike more slowly, but never stops it. That holds for every drum and every strike, whatever is on the other drums, up to 1,000 kg. All the furniture weighs 510.
- A trunk on top of a heap never lightens a drum. Weight on a drum that strikes alone softens the jolt to every piece, in proportion to the kick.
- It isn't promised that every tower moves less. Weight can shift a tower's pivot, and muffling just one of several drums that strike together can tip or twist the tower more.

### Sixty and the score

- **Proved:** no drum strikes on fifty-nine, and all five strike on sixty and on no other count. Nothing can be set down after that, nothing moves during the freeze, and the score is the height that's standing as the curtain falls.
- The wind-up for sixty is heard in the second half of fifty-nine.
- Sixty throws up every piece that stands on the drums, directly or through others. It adds a fixed lift to the kicks, so that no weight can hold a tower down.
- Nothing is hoisted for the photograph. Each such piece that was at rest has 10 cm of air under it in the flash, less any height that it lost by being hooked round an end drum, clamped by a piece that is, or knocked or spun back since it leapt.
- "Standing" keeps the height from before the leap until the curtain. Furniture that's still moving 15 seconds after the freeze ends is measured as it stands.

### The front page

- It counts a piece as in the air if its center is above the drumheads in the flash, even if it's hooked.
- In a Rehearsal it counts the pieces that had reached the pit by the flash, which one that's hanging or still falling hadn't. On an opening night it reports what's in lost property, and prints the stars once the curtain has fallen.
- After the freeze it moves aside. The camera then pulls back and moves over as far as it has to, so that the page covers neither the drums nor any furniture that's in sight.
- You can save it as a picture.

### Opening night: arrivals and deadlines

- The first piece has no deadline. The others arrive on 1, 7, 11, 13, 17, 19, 23, 29, 31, 37, 41 and 43, which the dial marks.
- Each arrival reaches your hand in its turn, upright, and never sooner than a count after the last piece was set down or withdrawn.
- **Proved:** a piece's deadline starts six counts after it arrives, even if it's back from lost property, and is never after fifty-nine.
- **Proved:** a piece has at least a count left when it comes to hand, however More time is used. Unless you set it down, it stays until its deadline and is then withdrawn. Only a piece in hand is ever withdrawn.
- A drag that was holding a withdrawn piece sets nothing down, though one that began after the withdrawal can set down the next.
- Hurry switches off whenever a piece comes to hand, so none of that piece's time goes by at the hurried tempo.
- Arrivals and withdrawals make no sound.

### Opening night: lost property

- A piece joins lost property when it's withdrawn or reaches the pit.
- On 47, 49 and 53, the piece that has been there longest arrives again, like any other. A piece that joins on that very count is in time. If there's nothing there, that turn is gone.
- **Proved:** pieces join at the end, with ties in the order of the original delivery.
- **Proved:** every piece of the delivery is listed just once, as still to come, waiting or in hand, on the stage, or in lost property, and nothing else is listed. It's only tested that a delivery has thirteen pieces, and that those listed as on the stage really are.

### Opening night: More time

- **Proved:** a granted press adds two counts to the deadline of the piece in hand, spends one of the night's three, and changes nothing else. A refused press changes nothing at all. Nothing else spends one or gives one back, and a Rehearsal grants none.
- **Proved:** once the count has started, a press is granted just when you have one left, there's a piece in hand, the new deadline is no later than fifty-nine, and every later piece would still have a whole count in hand, whether or not it has arrived. Each turn of lost property's counts as a later piece until it has gone by, even while nothing is lost, since something may yet fall.
- So the pieces that arrive on 11, 17, 29 and 41 can't have more time, those on 7, 13, 19 and 37 can have it once, and those on 1, 23 and 31 twice. The one on 43 can have it once, again if 47 brings nothing, and a third time if 49 doesn't either.
- It's also refused for the first piece and during a pause. The button shows how many presses remain, and is greyed out whenever one would be refused.
- A press takes effect at once, makes no sound, leaves Hurry as it is, and lets a drag carry on. Stars and records count as usual.

### Opening night: the critics

- **Proved:** the critics read the standing height on 12, 20 and 30, and again a count later, each time before any jolt. The lower reading is the mark, and the last mark is the score. A Rehearsal gets no marks.
- **Proved:** a mark earns a star just when it reaches its own target, which is 3.00 m on 12, 5.00 m on 20, 7.00 m on 30 and 9.00 m for the score. A mark never changes, and the stars never get fewer.
- The next target is a line across the stage, and the camera pulls back to keep it in view. The tag with your counts left drops below the critics' words wherever the two would meet.

### The sound

- Weight makes a drum's note quieter, shorter and duller.
- An unmuted show pauses if the browser stops the sound, and a muted show goes on. One loss pauses the show once at most.
- **Proved:** the decision to pause is taken just when sound that was running is lost during an unmuted show, so silence, and sound that's starting, never call for it. It isn't taken again until the band has played 250 ms with unbroken sound. Noticing the loss, and the pause itself, are only tested.
- Carry on and Unmute each ask for the sound again. If there's none to be had, the show runs to its end without it.
- A note that falls due while the sound is stopped is never played. Nor is the rest of one that was cut off, whether the sound stopped or you left the page.

## How far the tests go

- In sixteen careless shows, between strikes and new pieces, no tick adds 3 joules, and the energy never gets a joule above its peak of the half second before. None of 320 jams gains any energy.
- Muffling is tried on forty careless heaps, at rest and rocking. Of the feet that are struck, the slowest leaves within 5 cm/s of its drumhead's speed. A rare wedged heap misses that, and the worst of 200 others was out by 10 cm/s.
- The whole timetable is compared with a plain model, and four careless opening nights are replayed as rehearsals, to the same beats and the same pile. Both are done with and without More time.
- Each button in the row is pressed by a click, a tap and a second finger. Each key but the arrows is held down on the stage, the row and the Interval card.
- test/leaving.mjs goes Back and Forward at eight moments of a show, and listens for any note that's taken up again.
- test/front-page.mjs measures eight towers, the tallest of 10.90 m, all through the fall in one window, and at the result in five or more, from 320 to 2,560 pixels wide. In forty shows, the count of the pit is compared with the crashes that were heard.
- test/sound.mjs records Chromium's output for the two-drum alone, bare and under the piano. test/lost-sound.mjs, test/withheld-sound.mjs and the eight random shows of test/fickle-sound.mjs take the sound away. In all but one case, the test decides when it stops and starts.

## The code

The page is in site/src, and app.stet puts its views together.
- rules/ has the game and its physics, with no vars or views. Begin at show.stet. deliveries.stet keeps track of the pieces, critics.stet gives the marks, conductor.stet turns frames into ticks, and hearing.stet decides when lost sound pauses the show. rules/specs/ spells out the longer claims, and is kept apart from the code that it checks.
- play.stet holds the show that's being played. pointer.stet, keys.stet and toolbar.stet are the controls.
- frames.stet has the frame loop, and camera.stet decides what's in view. paint/ draws the stage, and press/ makes the newspaper.
- voices.stet turns the rules' cues into notes, and speaker.stet plays them. sound.stet follows the browser's sound as it comes and goes.

A .tests file is named for the module or the rule that it checks, as pause.tests and rules/lost_property.tests are. The scripts in test/ listen to the built page and measure it, with the helpers in test/support.

The page uses Stet's look, dialog and icons. It leaves out widgets/shortcuts, which runs a command when a key is pressed, because the arrows also have to be followed while they're held and when they're released. It also leaves out extra/data_table for the result's marks, which are a fixed list of four with nothing to sort or search, and have to fit above the stage on a phone.
