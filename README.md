# Still Standing at Sixty

A one-minute game on a 2D canvas. Five drummers strike every 2nd, 3rd, 4th, 5th and 6th count, and you stack thirteen pieces of furniture on their drums. Weight muffles a drum. On sixty all five strike, a flashbulb catches the tower in the air for the front page, and you score the height that's still standing when it has come down.

It's written in Stet, whose pages are experimental. It has been tried only in Chromium.

    stet run --watch    # serves it on port 8080, with Node 22.15 or later
    stet test           # needs Chromium
    stet prove

## How to play

| To | Mouse | Touch | Keys |
|-|-|-|-|
| Move the piece | Point | Drag | Arrows |
| Turn it | Right-click | Turn | R |
| Set it down where its ghost is | Click | Let go | Space |
| Triple the tempo, until count 57 | Hurry | Hurry | H |
| Pause | Pause | Pause | P or Escape |

- The first piece starts the count, and each of the others arrives a count after the last was set down. Every show has the same pieces, partly shuffled.
- A piece is lowered from where you hold it, so a trunk can go under a table.
- The dial shows every beat to come. A drum strikes when its lamps are full, and its chevrons show how hard.
- Slower drums kick harder, and so do drums that strike together. A drumhead kicks hardest at its middle, and 120 kg halves its kick.
- On sixty, everything on the drums also gets a fixed lift, so that no weight can hold a tower down.
- Nobody strikes on fifty-nine. In its second half you hear the wind-up for sixty, as you do before every strike.
- Your best height is kept in the browser, and the front page can be saved as a picture.

## The rules that it keeps

**Every jolt comes from a beat that you can see and hear approaching.**
- Proved: when the furniture is all at rest, a tick of the clock changes it only if a drum strikes on that tick. A strike doesn't change a stack that's clear of the struck drums and of the other pieces. Setting a piece down moves no other, and gives it no speed. The rules announce each strike half a count ahead, and again as it lands.
- Only tested: that the page shows and sounds those warnings, and that furniture which is already moving never gains a joule beyond what the last strike or new piece left it with.

**An undisturbed stack stays perfectly still.**
- Proved: a step of the physics leaves a stack exactly as it was, if it's at rest and no other piece touches it.
- Only tested: finding which pieces touch, and that stacks do come to rest.

**More weight on a drum always softens its kick.**
- Proved: for every drum and every count that it strikes on, each extra kilogram makes the kick strictly weaker, but never zero. That covers loads up to 1,000 kg, and all the furniture weighs 510.
- Only tested: how a tower's weight is shared among the drums, that a weaker kick means a smaller jump, and that the drum's note gets quieter, shorter and duller.

It's also proved that no drum strikes on fifty-nine, that all five strike on sixty and on no other count, and that nothing can be set down after that. The leap, the score, the newspaper and the controls are only tested. The tests check which notes are played, but nobody has listened to them.

## The code

Everything is in site/src.

- rules/ has the game and its physics, with no vars or views. Begin at show.stet.
- paint/ draws the stage, and press/ makes the newspaper.
- play.stet holds the state. stage.stet has the frame loop and the pointer, and app.stet puts the views together.
- voices.stet turns the rules' cues into notes, which speaker.stet plays.

The page uses Stet's look, dialog and icons. It leaves out widgets/shortcuts, which runs a command when a key is pressed, because the arrows also have to be followed while they're held and when they're released.
