# Croquet on Borrowed Balls

This is a croquet puzzle for one, in which every stroke is a split shot. Your white ball is set
against the ball that it last hit, and the mallet drives the two apart. Yours has to pass the next
hoop or hit a fresh ball, and the other has to end up somewhere useful, because you'll need it
again. There are seven gardens, and your longest run in each is drawn as a diagram.

To start it, run this with Node 22.15 or later, and open http://127.0.0.1:8080.

    stet run --watch

It's written in Stet, whose pages are experimental, and it has been tried only in Chromium.

## Your first round

The page opens in the Vicarage, with your ball against Red. Set the four sliders as the first row
shows, and press **Strike**. When the balls have stopped, go on to the next row. The arrow keys move
a slider by half a degree or half a percent.

| Placement | Aim | Follow-through | Strength | What the page then says |
|-|-|-|-|-|
| 64.5° | 8.0° right | 70% | 89% | **Hoop 1 passed.** Play from Red. Your ball must pass hoop 2, or hit Yellow. |
| 77.0° | 20.0° left | 50% | 46% | **Hoop 2 passed.** Play from Red. Your ball must pass hoop 3, or hit Yellow. |
| 262.5° | 20.0° left | 5% | 89% | **A full round!** Every hoop in 3 strokes, which is par. |

That earns the Vicarage's star. You can also line up a stroke by dragging the two rings to where the
balls should stop. The rings show the roll on open grass, so collisions are yours to judge. If
you're stuck, work the position out in **Practice**, or watch the gardener's round, which sets the
par. Your runs are kept in the browser, so you can close the page and pick one up later.

## The rules of play

- Every stroke starts with your ball touching its partner, which is Red at first.
- A stroke earns another if your ball passes the next hoop or hits a fresh ball. Otherwise the run
  ends, and the page says why.
- Each ball may be borrowed only once between hoops.
- Hoops count only in order, and only in the direction of their arrows.
- A run has three retakes, each of which undoes a stroke. A full round can't be taken back.
- A full round in par or better earns the garden's star.

The brief left these cases open, so they were decided here.

- **Any touch between your ball and another is a hit,** once the two have been struck, whichever ran
  into which. So a fresh ball that's knocked into yours keeps the run alive.
- **A hoop is passed** when your ball's center crosses the line between its legs, and it stays
  scored even if your ball is knocked back out. One stroke can pass several hoops, and the garden's
  last one finishes the round.
- **After a hoop,** you go on from the last ball that the stroke hit, or from the same partner if it
  hit none. That's the first loan toward the next hoop, and the other balls are fresh.
- **Without a hoop,** you borrow the last fresh ball that you hit. Hitting a used ball as well, or
  passing a wrong hoop, costs nothing.
- **Nothing goes out of play,** since balls bounce off the boards, hedges, beds and hoops. A stroke
  is refused while there's no room to put your ball down.
- **Balls are played where they lie.** If no setting of the Placement slider has room, the page says
  that your partner is boxed in, and you can only retake or start over. But see [Limits](#limits).
- **Your record** in a garden is your longest run, which has the most hoops, and then the most
  strokes that kept it alive. Of two full rounds, the one with fewer strokes is kept. A tie goes to
  the newer run. A stroke counts as soon as it's struck, even if you leave before the balls stop.
- **Start over** begins a new run, with three retakes. It works once a stroke stands or a retake has
  been spent, except when the main button reads "Play again".

## Practice and replays

- **Practice** (P) opens a copy of your run with the same stroke lined up, and **Practice it** opens
  a copy of your longest. A run that's over opens before its last stroke, with that lined up. One
  that's boxed in isn't over, so it opens as it stands. Both buttons are free, and neither works
  while balls roll, in a replay or in practice.
- **The forecast** draws the true path and stopping place of every ball that the lined-up stroke
  would move, and lists its contacts under what it would earn. Without room, there's no forecast.
- **Undo** (R) takes Retake's place. It's unlimited, lines up the stroke undone, and goes back as
  far as the garden's start, even from a full round. Start over, Play again and N restart the
  practice from the garden's start. A full round in practice doesn't offer the next garden.
- **Ask the gardener** (G) lines up the best stroke that he finds. Best is one that finishes the
  round, then one with a stroke after it, then any that keeps the run alive, and among equals he
  prefers a hoop. If he finds none, your stroke stays. While every standing stroke follows his own
  round, he gives its next. The same position always gets the same advice, on settings that the
  sliders can make. If you change the stroke or the position, or leave, he stops and his words go.
- **Use this stroke** goes back with the practice stroke lined up in your run, unplayed, for one
  retake. It needs a retake left and a lined-up stroke with room. The practice has to stand on
  exactly your run's strokes, or on all but the last, which the same retake then takes back. A run
  that's a full round can't use a stroke.
- **Back to my run** (P) drops the practice, even while its balls roll. So does visiting another
  garden, starting a replay or reloading.
- **A replay** shows your longest run or the gardener's round. S, R, P and N do nothing in one,
  whether it's playing or finished. If you press Replay it while balls roll, you see the record that
  was on show.

## What must always hold

1. Scrolling, visiting, watching and practicing never change your run, its lined-up stroke, its
   retakes, a record or a star, except by Use this stroke, which costs exactly one retake.
2. One press of a button, single or double, spends at most one retake and plays at most one stroke.
3. A forecast is exactly what Strike then does.
4. The gardener's stroke keeps the run alive or finishes it, and what he promises comes true.
5. A stroke played after a reload does exactly what it would have done without the reload.
6. Damage to what's saved doesn't spread. A damaged run never costs a record or a star, and damage
   to one garden's shots never changes another's record or star.
7. A whole round can be played on a phone by touch alone, whichever way it's held.

## Finer points

### Presses and screens

- **The readings are rounded,** so a stroke that's copied from them may differ.
- **A double click or tap on a button does what one click does,** whatever lies under its second
  press, and so does one on the shade round How to play. The browser says what a double click is. A
  double tap is a second tap within half a second and 40 pixels. Every press of a key counts.
- **A finger on a slider lines the stroke up as it lifts,** since only the browser can say whether a
  touch scrolls. One that scrolls the page, or stops it gliding, changes nothing. The lawn follows a
  slide meanwhile, and a key or a click then acts on the stroke that's showing.
- **A finger that's down as practice or a replay ends** does nothing to your run, whether it's on
  the lawn, a slider or a button. Nor does a mouse's drag, but see [Limits](#limits).
- **On a phone that's held sideways,** the panel is beside the lawn, and is where you swipe, since a
  drag on the lawn lines up a stroke. The lawn and Strike stay in view as the panel goes by. Any
  window that's wider than it's high, and under 832 pixels wide or 512 high, is laid out so.
- **In a high-contrast theme,** the diagram takes the theme's paper and ink, and the other balls
  keep their colors and letters. A hoop that hasn't been passed is dotted. The other strokes still
  fade while you point at one.

### Kept runs

- **Each garden's run waits** while you visit another, and comes back when the page is opened again.
  It has the strokes that stand, the retakes that are left, and exactly the stroke that was lined
  up, even if that has no room. So a reload wins no retake back. A run that's over comes back over,
  and no stroke rolls or sounds again. A practice or a replay isn't kept.
- **A run is kept whenever it changes,** which is when you line up, strike, retake, use a stroke
  from practice, start over or play again. A stroke that's still rolling comes back finished.
- **With two tabs,** each garden keeps the run that was changed last, even if only its lined-up
  stroke was, or a drag on the lawn was begun and cancelled. So a deliberate nudge in an older tab
  replaces the newer run, though N on a run that's just as it opens doesn't. A tab reads a garden's
  run when it first shows that garden, and doesn't follow other tabs. A reload opens the garden last
  visited in any tab.
- **If the browser refuses to keep a run,** play goes on, and runs still wait in the other gardens.
  A reload then brings back whatever was last kept.

### Damaged text

- **A stroke is saved only as its shot,** which is ruled on afresh whenever it's read. So a change
  to the physics or a garden may alter a record or a kept run.
- **A damaged run is dropped whole,** and its garden starts a new one. It's damaged if it can't be
  read, if a setting or the count of retakes is missing or out of range, or if one of its strokes
  had no room or came after the end.
- **A garden's record is its saved shots up to the first damaged one.** A shot is damaged if a
  setting is missing, given twice, not a number or out of range. It's never repaired or skipped, and
  it and the shots after it are dropped at the next save. A garden whose entry isn't a list has no
  record.
- **Text that can't be read garden by garden,** because it isn't JSON of that shape or names a
  garden twice, gives no records. It's kept in the browser under another key at the next save.

## Limits

- A drag may find a sliver of room round a partner that the page calls boxed in, between two
  settings of the Placement slider. That stroke can be played.
- The page can spill over the side of a screen that's narrower than 375 pixels.
- A mouse that's held on Strike or Undo as P ends practice, and let go on Strike or Retake, clicks
  that button in your own run.
- A stroke has at most 10,000 collisions, and then the balls stop where they are. The longest jam
  that a search has found, with the balls put anywhere, has about 2,300.
- The gardener samples strokes, so he may miss a narrow one, and he looks only one stroke beyond his
  own. Half of his tries are aimed at the next hoop or a fresh ball. Each that he rolls costs 2, and
  1 more for each collision, and a search stops at 60,000, so it has at most 30,000 strokes. For
  each number of hoops scored, he glances beyond the 24 with the likeliest leaves, for 1,500 each,
  and then makes a full search beyond the one that he picks. In a trial of 1,237 positions he found
  no way on in 227, and ten times the search found one in 2 of those.
- The gardener goes by that count and not by a clock, so that his advice never varies. The slowest
  of those positions took 1.3 seconds in Chromium, so a device that's four times slower could take
  over five. He thinks in a worker, whose download isn't included in that time. If it can't be
  loaded, he still answers, but the page waits for him.

## What's proved

The proofs are about the rules, and suppose that memory doesn't run out. They don't cover the
physics, the page, or when things are saved, which are [only tested](#whats-only-tested).

**Rulings,** for any contacts that the physics could record

- A run ends just when a stroke finishes the round, or neither passes the next hoop nor hits a fresh
  ball. Nothing is played after that. A run that's boxed in doesn't count as ended.
- No two strokes between the same hoops are played from the same ball.
- Only the next hoop scores, and only from its front. Passing it that way always scores.
- The first partner is Red, and the next is the last ball hit that may be borrowed. After a hoop
  with no hit, the partner stays the same.
- The reason for an ending agrees with that stroke's contacts. If your ball went backward through
  the next hoop, that's the reason. A fresh ball is never called borrowed. A plain miss means that
  your ball hit no ball, passed no hoop and didn't clip the next one, and no other ball went through
  it.

**Strokes**

- Your partner is always a ball on the lawn, and no ball is lost or added.
- A stroke is played from your partner's place, with the other balls where they lay. The mallet
  drives only your ball and your partner. That the two touch, and then part, is only tested.
- A stroke is refused only if the run is over or there's no room, and then nothing changes.
- After a stroke, the next one is lined up with room, if any setting of the Placement slider has it.

**Retakes and records**

- A retake undoes exactly the last stroke, lines it up again, and costs one retake. It's refused
  just when none is left, no stroke stands, or the round is full. No stroke wins one back.
- Playing a run's shots again gives that very run, and no list of shots can crash or hang that.
- When a run is compared with its garden's record, it takes the record's place unless the record is
  longer. No other garden's record changes.
- A full round in par or better earns the garden's star, and no later run takes it away.
- When damaged records are read garden by garden, each garden gets just its own shots, up to the
  first damaged one. Finding each garden's entry, and telling that a shot is damaged, are only
  tested.

**Kept runs**

- A run that's turned into text reads back as that very run, with the same stroke lined up and the
  same retakes. So its next stroke does exactly what it would have done.
- A kept run comes back whole if its text can be read and all of its strokes could have been played,
  and otherwise not at all. No text can crash or hang the reading. Telling that text can't be read
  is only tested.
- Opening a kept run writes nothing, and keeping one can't overwrite the records or another garden's
  run.

**Practice**

- Opening a practice, playing in it and pressing Back to my run leave your own run, its lined-up
  stroke and its retakes exactly as they were. No record is set during a practice. That a practice
  is dropped when you visit another garden or reload, and never becomes your run, is only tested.
- Practice opens on your run and your stroke, or before the last stroke of a run that's over. That
  Practice it opens on your longest run is only tested.
- Undo takes back the last stroke of any practice that has one, and lines it up again.
- Use this stroke works just when [its rule](#practice-and-replays) allows. It costs exactly one
  retake, and leaves your run on the practice's strokes, with the practice stroke lined up. When
  it's refused, nothing changes.
- In practice there's a forecast just when Strike is allowed, and its paths, contacts and ruling are
  those that Strike then gives. It's right about whether the stroke would finish the round, pass a
  hoop, borrow a ball or end the run.
- A stroke that the gardener gives can be played, and keeps the run alive or finishes it. He
  promises a finish just when it finishes. He sees a stroke after it just when he'd give one if you
  struck it and asked again. That he finds strokes at all, which he prefers, that he follows his own
  round and that the sliders can make his settings are only tested.

Two more things are checked as the page runs. A shot's four settings and a kept run's retakes are in
range, even when they come from saved text. A lawn has a hoop, a Red and no second white ball, which
the build checks for the seven gardens.

## What's only tested

- **The physics** says where the balls go, what they touch, and whether there's room for yours.
  Tests compare it with figures worked by hand, and play generated strokes in every garden, even
  among jammed balls. Separate geometry checks that the pair start together and both roll, that no
  ball leaves the lawn or overlaps anything, and that the recorded contacts are just what happened.
- **Each garden can be finished in par.** Par is a round that a search found, and may be beaten.
- **The page** has to use the right rule on the right run, and to draw it and put it into words.
  Tests work every control and read back the panel and the diagram, as in the first round above. In
  two gardens, they also compare generated sessions with a plain model.
- **The gardener** stops at each kind of change, and a script times him in a real worker.
- **Saving** has to happen when it should, and each garden has to open on its own run. Tests try
  reloads, two tabs, damaged runs and records, and a browser that keeps nothing.
- **Presses** are tried in Chromium. Tests double-click every button, swipe from the lawn and the
  panel, and hold presses as practice or a replay ends. Scripts add double taps and flicks.
- **The layouts** are measured on a desktop and on phones, and a round is played by touch alone on
  eight screens. A script measures the diagram in a dark high-contrast theme and a light one.

No test listens to the sound. Touch, screen sizes and high contrast are emulated, and haven't been
tried on real devices.

## The code

    stet test           # runs the tests, some of them in Chromium
    stet test --scripts # also runs the scripts in test/ (needs Python 3.10 or later)
    stet prove          # proves the claims
    stet release        # writes the site to site/dist

The program is in site/src, and starts at app.stet.

- **rules/** has the game as plain functions, with no page in them. Start at referee.stet for the
  rules, shot.stet for the split, roll.stet for the physics, visit.stet for practice, advice.stet
  for the gardener and kept.stet for what's kept of a run.
- **visiting.stet** holds the player's visit to a garden. Every change to a run or a practice goes
  through `visiting.change`, which keeps the run. **game.stet** says what the page shows of the
  visit, and has what the player can do. Add a new move there, through `change_visit`, which first
  dismisses the gardener. He's in gardener.stet, and replays are in watching.stet.
- **presses/** has the mouse and fingers. dragging.stet is for the lawn, and sliding.stet for the
  sliders. listening.stet stops unwanted presses for the whole page, so a new button needs no guard
  of its own. doubles.stet tells a second press, and outlasting.stet explains what becomes of a
  press that outlasts what it began on.
- **drawing/** has the SVG, and **panel/** has the sliders, the buttons and the score. Each view's
  styles are beside it, and the three layouts are in site/layouts.css.
- **The tests** are in files named for their subjects. helpers.tests opens the page and stores
  records, and rules/sample_shots.tests names the shots that tests share. The spec functions, the
  model in sessions.tests and the geometry in rules/strokes.tests repeat the code's work on purpose,
  so keep them apart from it.

The page uses Stet's look, icons, tabs, dialog, tooltips and shortcuts. It leaves three parts that
might have fitted.

- It doesn't use extra/data_table, since a run's strokes are a short numbered list of sentences,
  with nothing to sort or filter.
- It doesn't use extra/zoomable, since a drag on the lawn lines up a shot, and the diagram is made
  to be seen whole.
- It doesn't use extra/undo, since retakes are rationed by the rules and there's no redo. Undo in
  practice also has to go back through strokes that were played before the practice opened.
