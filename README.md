# Croquet on Borrowed Balls

A croquet puzzle for one, in which every stroke is a split shot. Your white ball is set against the
ball that it last hit, and the mallet drives the two apart. Yours has to pass the next hoop or hit a
fresh ball, and the other has to end up somewhere useful, because you'll need it again. There are
seven gardens, and your longest run in each is kept in the browser and drawn as a diagram.

Drag the two rings to where the balls should stop, or set the placement, aim, follow-through and
strength with the sliders, and press **Strike**. The rings show the roll on open grass, so collisions
are yours to judge. If you're stuck, watch the gardener's round, which sets the par.

It's written in Stet, whose pages are experimental. It has been tried only in Chromium.

    stet run --watch    # serves it at http://127.0.0.1:8080 (needs Node 22.15 or later)
    stet test           # runs the tests, some of them in Chromium
    stet prove          # proves the claims
    stet release        # writes the site to site/dist

## The rules

- Every stroke starts with your ball touching its partner, which is Red at first.
- A stroke earns another if your ball passes the next hoop or hits a fresh ball. Otherwise the run
  ends, and the page says why.
- Each ball may be borrowed only once between hoops.
- Hoops count only in order, and only in the direction of their arrows.

The brief left these open, so they were decided here.

- **After a hoop** you go on from the last ball that the stroke hit, or from the same partner if it
  hit none. That's the first loan toward the next hoop, and the other balls are fresh.
- **Without a hoop,** you borrow the last fresh ball that you hit. Hitting a used ball as well, or
  passing a wrong hoop, costs nothing.
- **A hoop is passed** when your ball's center crosses the line between its legs. One stroke can pass
  several, and the last one finishes the round.
- **Nothing goes out of play.** Balls bounce off the boards, hedges, beds and hoops. A stroke is
  refused while there's no room to put your ball down.
- **The longest run** has the most hoops, and then the most strokes that kept it alive. Of two full
  rounds, the one with fewer strokes is kept. A tie goes to the newer run.
- **A run has three retakes,** each of which undoes a stroke. A run in progress waits while you visit
  another garden, but a reload starts it again.

## What's proved

These hold for every list of contacts that the referee could be given.

- A run ends if, and only if, a stroke neither passed the next hoop nor hit a fresh ball, or else it
  finished the round. Nothing is played after that.
- No two strokes between the same hoops are played from the same ball.
- Every hoop that's scored was the next in order and was passed from its front, and a pass of the
  next hoop from its front always scores.
- The next partner is the last ball hit that may be borrowed. It's the same partner without a hit
  only after a hoop.
- The reason that's picked for an ending is borne out by that stroke's contacts. Putting it into
  words is only tested.
- Offering a run to the records keeps whichever has more hoops, and leaves other gardens' records
  alone. The tie-break by strokes is only tested.

## What's only tested

- **The physics, which makes the list of contacts.** Collisions, bounces and hoop crossings are
  compared with figures worked by hand. Generated strokes check that your ball starts against the
  partner that was awarded, that the two part, and that no ball leaves the lawn or overlaps anything.
- **That each garden can be finished in par.** Par is a round that a search found, and may be beaten.
- **The page:** dragging, the sliders and keys, retakes, replays, saved records, and what the panel
  and the diagram show.

No test listens to the sound, or cancels a drag as a browser can.

## The code

In site/src, rules/ has the game as plain functions, with no page in them. Start at referee.stet for
the rules, shot.stet for the split and roll.stet for the physics. drawing/ has the SVG, panel/ has
the controls and the score, and game.stet has the state that joins them.

The page uses Stet's look, icons, tabs, dialog, tooltips and shortcuts. It leaves three parts that
might have fitted:

- extra/data_table, since a run's strokes are a short numbered list of sentences, with nothing to
  sort or filter.
- extra/zoomable, since a drag on the lawn lines up a shot, and the diagram is made to be seen whole.
- extra/undo, since retakes are rationed by the rules and there's no redo.
