# Croquet on Borrowed Balls

A croquet puzzle for one, in which every stroke is a split shot. Your white ball is set against the
ball that it last hit, and the mallet drives the two apart. Yours has to pass the next hoop or hit a
fresh ball, and the other has to end up somewhere useful, because you'll need it again. There are
seven gardens, and your longest run in each is kept in the browser and drawn as a diagram. The run
that you're playing in each is kept too, so you can close the page and pick it up later.

Drag the two rings to where the balls should stop, or set the placement, aim, follow-through and
strength with the sliders, and press **Strike**. The rings show the roll on open grass, so collisions
are yours to judge. If you're stuck, work the position out in **Practice**, or watch the gardener's
round, which sets the par.

It's written in Stet, whose pages are experimental. It has been tried only in Chromium.

    stet run --watch    # serves it at http://127.0.0.1:8080 (needs Node 22.15 or later)
    stet test           # runs the tests, some of them in Chromium
    stet test --scripts # also runs the scripts in test/, in Chromium (needs Python 3.10 or later)
    stet prove          # proves the claims
    stet release        # writes the site to site/dist

## The rules

- Every stroke starts with your ball touching its partner, which is Red at first.
- A stroke earns another if your ball passes the next hoop or hits a fresh ball. Otherwise the run
  ends, and the page says why.
- Each ball may be borrowed only once between hoops.
- Hoops count only in order, and only in the direction of their arrows.

The brief left these open, so they were decided here.

- **Any touch between your ball and another is a hit,** once the two have been struck, whichever ran
  into which. So a fresh ball that's knocked into yours keeps the run alive.
- **After a hoop** you go on from the last ball that the stroke hit, or from the same partner if it
  hit none. That's the first loan toward the next hoop, and the other balls are fresh.
- **Without a hoop,** you borrow the last fresh ball that you hit. Hitting a used ball as well, or
  passing a wrong hoop, costs nothing.
- **A hoop is passed** when your ball's center crosses the line between its legs. One stroke can pass
  several, and the last one finishes the round. A hoop stays scored even if your ball is knocked back
  out of it.
- **Nothing goes out of play.** Balls bounce off the boards, hedges, beds and hoops. A stroke is
  refused while there's no room to put your ball down.
- **A boxed-in partner isn't moved,** since balls are played where they lie. If no setting of the
  Placement slider has room, the page says that your partner is boxed in, and you can only retake or
  start over. But see [Limits](#limits).
- **The readings are rounded,** so a stroke that's copied from them may differ.
- **The longest run** has the most hoops, and then the most strokes that kept it alive. Of two full
  rounds, the one with fewer strokes is kept. A tie goes to the newer run.
- **A run has three retakes,** each of which undoes a stroke. A run in progress waits while you visit
  another garden. A stroke counts toward the record as soon as it's struck, even if you leave before
  the balls stop.
- **Start over** begins a new run, with three retakes. It works once a stroke stands or a retake has
  been spent, except when the main button reads "Play again".
- **Watching never changes your run.** In a replay, playing or finished, S, R, P and N do nothing.
  Replay it, pressed while balls roll, shows the record that was on show.
- **A double click or tap on a button does what one click does,** whatever lies under its second
  press, and so does one on the shade round How to play. So one press of a button, single or double,
  spends at most one retake and plays at most one stroke. The browser says what a double click is. A
  double tap is a second within half a second and 40 pixels. Every press of a key counts.
- **A touch that scrolls the page changes no stroke,** and nothing that's kept. Nor does one that
  stops the page gliding. The browser says whether a touch scrolls, so a finger that taps a slider or
  slides along it lines the stroke up as it lifts. The lawn follows a slide meanwhile, and a key or a
  click then acts on the stroke that's showing.
- **On a phone that's held sideways,** the panel is beside the lawn, and is where you swipe, since a
  drag on the lawn lines up a stroke. The lawn and Strike stay in view as the panel goes by. Any
  window that's wider than it's high, and under 832 pixels wide or 512 high, is laid out so.
- **In a high-contrast theme** the diagram takes the theme's paper and ink, and the other balls keep
  their colors and letters. A hoop that hasn't been passed is dotted. The other strokes still fade
  while you point at one.
- **A record is only its shots,** which are ruled on afresh whenever they're read. So a change to
  the physics or a garden may alter it.
- **A garden's record is its saved shots up to the first damaged one.** A shot is damaged if a
  setting is missing, given twice, not a number or out of range. It's never repaired or skipped, and
  it and the shots after it are dropped at the next save. A garden whose entry isn't a list has no
  record. Damage to one garden's shots never changes another's record or star.
- **Saved text that can't be read garden by garden,** because it isn't JSON of that shape or names a
  garden twice, gives no records. It's kept in the browser under another key at the next save.

## Kept runs

Each garden's run is kept in the browser, and is back when the page is reloaded or opened again. Two
rules always hold.

- A stroke played after a reload does exactly what it would have done without the reload.
- Damage to a kept run never costs a record or a star.

And this is how it goes.

- **What comes back** is the strokes that stand, the retakes that are left, and exactly the stroke
  that was lined up, even if it has no room. So a reload wins no retake back. A run that's over comes
  back over, and no stroke rolls or sounds again. A practice or a replay isn't kept.
- **A run is kept whenever it changes:** when you line up, strike, retake, use a stroke from practice,
  start over or play again. A stroke that's still rolling comes back finished.
- **With two tabs,** each garden keeps the run that was changed last, even if only its lined-up
  stroke was, or a drag on the lawn was begun and cancelled. So a deliberate nudge in an older tab
  replaces the newer run. Scrolling, visiting, practicing and watching change nothing, and nor does N
  on a run that's just as it opens. A tab reads a garden's run when it first shows that garden, and
  doesn't follow other tabs. A reload opens the garden last visited in any tab.
- **A damaged run is dropped whole,** and its garden starts a new one. It's damaged if it can't be
  read, if a setting or the count of retakes is missing or out of range, or if one of its strokes had
  no room or came after the end. Like a record, it's ruled on afresh when it's read.
- **If the browser refuses to keep a run,** play goes on, and runs still wait in the other gardens. A
  reload then brings back whatever was last kept.

## Practice

Three rules always hold.

- Practice never changes a record, a star or your run, except by Use this stroke, which costs exactly
  one retake.
- A forecast is exactly what Strike then does.
- The gardener's stroke keeps the run alive or finishes it, and what he promises comes true.

And this is how it goes.

- **Practice** (P) opens a copy of your run with the same stroke lined up, and **Practice it** a copy
  of your longest. A run that's over opens before its last stroke, with that lined up. One that's
  boxed in isn't over, so it opens as it stands. Both are free, and unavailable while balls roll, in
  a replay and in practice.
- **Undo** (R) takes Retake's place. It's unlimited, lines up the stroke undone, and goes back as far
  as the garden's start, even from a full round. Start over, Play again and N restart the practice
  from the garden's start. A full round in practice doesn't offer the next garden.
- **The forecast** draws the true path and stopping place of every ball that the lined-up stroke
  would move, and lists its contacts under what it would earn. Without room, there's none.
- **Ask the gardener** (G) lines up the best stroke that he finds. Best is one that finishes the
  round, then one with a stroke after it, then any that keeps the run alive, and among equals he
  prefers a hoop. If he finds none, your stroke stays. While every standing stroke follows his own
  round, he gives its next. The same position always gets the same advice, on settings that the
  sliders can make. If you change the stroke or the position, or leave, he stops and his words go.
- **The gardener's limit.** He samples strokes, so he may miss a narrow one, and he looks only one
  stroke beyond his own. Half of his tries are aimed at the next hoop or a fresh ball. Each that he
  rolls costs 2, and 1 more for each collision, and a search stops at 60,000, so it has at most
  30,000 strokes. For each number of hoops scored, he glances beyond the 24 with the likeliest
  leaves, for 1,500 each, and then makes a full search beyond the one that he picks. In a trial of
  1,237 positions he found no way on in 227, and ten times the search found one in 2 of those. The
  slowest took 1.3 seconds in Chromium. He goes by this count and not by a clock, so that his advice
  never varies, and a device that's four times slower could take over five seconds. He
  thinks in a worker. If that can't be loaded, he still answers, but the page waits for him. His
  time doesn't include that download.
- **Back to my run** (P) drops the practice, even while its balls roll. So does visiting another
  garden, starting a replay or reloading. A finger that's down as practice or a replay ends does
  nothing to your run, whether it's on the lawn, a slider or a button. Nor does a mouse's drag.
- **Use this stroke** goes back with the practice stroke lined up in your run, unplayed, for one
  retake. It needs a retake left, a lined-up stroke with room, and practice standing on exactly your
  run's strokes, or on all but the last, which the same retake then takes back. A run that's a full
  round can't use one.

## Limits

- A drag may find a sliver of room round a partner that the page calls boxed in, between two settings
  of the Placement slider. That stroke can be played.
- The page can spill over the side of a screen that's narrower than 375 pixels.
- A mouse that's held on Strike or Undo as P ends practice, and let go on Strike or Retake, clicks
  that button in your own run.

## What's proved

The proofs are about the rules, and suppose that memory doesn't run out. For all of them, these parts
are only tested:

- **The physics:** where the balls go, what they touch, and whether there's room for yours.
- **The page:** that each button, key and drag uses the right rule on the right run, and all that's
  drawn or put into words.
- **Saving:** that records and runs are written to the browser when they should be, and that each
  garden opens on its own.

**The rulings,** whatever contacts the physics records for a stroke.

- A run ends just when a stroke finishes the round, or neither passes the next hoop nor hits a fresh
  ball. Nothing is played after that. A run that's boxed in doesn't count as ended.
- No two strokes between the same hoops are played from the same ball.
- Only the next hoop scores, and only from its front. Passing it that way always scores.
- The first partner is Red, and the next is the last ball hit that may be borrowed. After a hoop with
  no hit, the partner stays the same.
- The reason for an ending agrees with that stroke's contacts. If your ball went backward through the
  next hoop, that's the reason. A fresh ball is never called borrowed. A plain miss means that your
  ball hit no ball, passed no hoop and didn't clip the next one, and no other ball went through it.

**The strokes.**

- Your partner is always a ball on the lawn, and no ball is lost or added.
- A stroke is played from your partner's place, with the other balls where they lay. The mallet drives
  only your ball and your partner. That the two touch, and then part, is only tested.
- A stroke is refused only if the run is over or there's no room, and then nothing changes.
- After a stroke, the next one is lined up with room, if any setting of the Placement slider has room.

**Retakes and records.**

- A retake undoes exactly the last stroke, lines it up again, and costs one retake. It's refused just
  when none is left, no stroke stands, or the round is full. No stroke wins one back.
- Playing a run's shots again gives that very run, and no list of shots can crash or hang that.
- When a run is compared with its garden's record, it takes the record's place unless the record is
  longer. No other garden's record changes.
- A full round in par or better earns the garden's star, and no later run takes it away.
- When damaged records are read garden by garden, each garden gets just its own shots, up to the first
  damaged one. Finding each garden's entry, and telling that a shot is damaged, are only tested.

**Kept runs.**

- A run that's turned into text reads back as that very run, with the same stroke lined up and the
  same retakes. So its next stroke does exactly what it would have done.
- A kept run comes back whole if its text can be read and all of its strokes could have been played,
  and otherwise not at all. No text can crash or hang the reading. Telling that text can't be read is
  only tested.
- Opening a kept run writes nothing, and keeping one can't overwrite the records or another garden's
  run.

**Practice.**

- Opening a practice, playing in it and pressing Back to my run leave your own run, its lined-up
  stroke and its retakes exactly as they were. No record is set during a practice. That a practice is
  dropped when you visit another garden or reload, and never becomes your run, is only tested.
- Practice opens on your run and your stroke, or before the last stroke of a run that's over. That
  Practice it opens on your longest run is only tested.
- Undo takes back the last stroke of any practice that has one, and lines it up again.
- Use this stroke works just when its rule under [Practice](#practice) allows. It costs exactly one
  retake, and leaves your run on the practice's strokes, with the practice stroke lined up. When it's
  refused, nothing changes.
- In practice there's a forecast just when Strike is allowed, and its paths, contacts and ruling are
  those that Strike then gives. It's right about whether the stroke would finish the round, pass a
  hoop, borrow a ball or end the run.
- A stroke that the gardener gives can be played, and keeps the run alive or finishes it. He promises
  a finish just when it finishes. He sees a stroke after it just when he'd give one if you struck it
  and asked again. That he finds strokes at all, which he prefers, that he follows his own round and
  that the sliders can make his settings are only tested.

## What's checked as it runs

- A shot's four settings and a kept run's retakes are in range, even when they come from saved text.
- A lawn has a hoop and a Red, and no second white ball. For the gardens, the build checks that.
- A stroke has at most 10,000 collisions, and then the balls stop where they are. The longest jam
  that a search has found, with the balls put anywhere, has about 2,300.

## What's only tested

- **The physics, which makes the list of contacts.** Collisions, bounces and hoop crossings are
  compared with figures worked by hand. Generated strokes are played in all seven gardens: from each
  point of the gardener's round, among crowded balls, where balls jam, and wherever a hedge joins
  another or the boards. Separate geometry checks that your ball starts against the awarded partner,
  that both roll, that no ball leaves the lawn or overlaps anything on its way, and that the record
  has every hoop crossing, everything that turned your ball, and nothing that didn't happen.
- **That each garden can be finished in par,** both natively and in the page. Par is a round that a
  search found, and may be beaten.
- **The page:** dragging, a drag that's cancelled, the sliders and keys, and what the panel and the
  diagram show. Generated sessions of strokes, retakes, practice, visits, replays and reloads are
  compared with a plain model, in two of the gardens. Every key is tried in a replay.
- **The gardener on the page.** Each kind of change stops him, and takes his words away. A script
  times him in a real worker, and checks that the page goes on meanwhile.
- **The layout.** Practice fits 1280 by 800 and a phone, the Drag labels stay on the lawn, and a phone
  opens with its garden's tab in view. A round is played by swipes and taps alone on eight screens,
  sideways and upright.
- **High contrast.** A script measures every shape of the diagram, in a dark theme and a light one.
- **Double presses.** A double click on each button is compared with a single one, at a desktop's
  width and a phone's. A script does the same for some with a finger, a pen and a slow mouse.
- **Touches that scroll,** from the lawn, a button, a label and each slider, in six directions. A
  script flicks the page, and stops it on a slider.
- **Touches that outlast practice or a replay,** on the lawn, the sliders and each of the game's
  buttons.
- **Kept runs on the page:** reloads with a stroke dragged, rolling or without room, and in practice;
  two tabs; damaged text, which leaves the records and stars alone; and a browser that keeps nothing.
- **Damaged records on the page.** Generated damage is done to any gardens' saved rounds, and every
  garden's record and star are read back, at opening and after a save.

No test listens to the sound. Touch, screen sizes and high contrast are emulated, and haven't been
tried on real devices.

## The code

In site/src, rules/ has the game as plain functions, with no page in them. Start at referee.stet for
the rules, shot.stet for the split, roll.stet for the physics, visit.stet for practice,
advice.stet for the gardener and kept.stet for what's kept of a run. drawing/ has the SVG, panel/ has
the controls and the score, and game.stet has the state that joins them. A new way to change the
player's run goes through its `change_visit`, which keeps the run. presses.stet stops the second press
of a double click or tap for the whole page, and a tap that outlasts practice or a replay, so a new
button needs no guard of its own.

The page uses Stet's look, icons, tabs, dialog, tooltips and shortcuts. It leaves three parts that
might have fitted:

- extra/data_table, since a run's strokes are a short numbered list of sentences, with nothing to
  sort or filter.
- extra/zoomable, since a drag on the lawn lines up a shot, and the diagram is made to be seen whole.
- extra/undo, since retakes are rationed by the rules and there's no redo. Undo in practice also has
  to go back through strokes that were played before the practice opened.
