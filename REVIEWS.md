# Reviews

## 2027-01-09, of 5522ce9

The built page was tried in Chromium, with a phone's screen and touch emulated. Shots are written
(placement, aim, strength, follow-through), and each case begins with nothing saved.

### Bugs, worst first

**1. Scrolling a phone changes the lined-up stroke, and can lose a run.**

- *Input:* At 390 by 844, in the Vicarage, press Practice, Ask the gardener and Use this stroke. That
  lines up (64.5, 8, 89, 70) for a retake. Put a finger on the Placement slider's track, 70% of the
  way along, and swipe straight up, to scroll to the score or the diagram.
- *Right:* The page scrolls and the stroke stays. The player didn't choose a setting, and a swipe
  that starts on the lawn doesn't scroll, so the panel is where they have to swipe.
- *Seen:* The page scrolls, and Placement jumps to 252°. That's kept through a reload, and the retake
  stays spent. A bare slider in this Chromium jumps too.
- *With two tabs:* Open both. In the second, play (64.5, 8, 89, 70) and (77, -20, 46, 50). Make that
  swipe in the first, and reload the second. It should have 2 strokes, since by TICKET.md "a tab never
  overwrites the run of a garden that it hasn't changed". It has 0. The record stands.

**2. On a phone that's held sideways, the lawn traps the page, and Strike is out of reach.**

- *Input:* Open the page at 667 by 375, 740 by 360 or 800 by 360, and swipe up to get to Strike.
- *Right:* Ordinary swipes bring the player's ball and Strike into view, or no stroke can be played.
- *Seen:* A swipe from the header scrolls about 100 pixels, and then the lawn fills nearly all of the
  screen. Every swipe below the tabs, even 3 pixels from the edge, then scrolls nothing, and those on
  the lawn change the stroke. Strike stays over 200 pixels below the screen. Only a hard flick from
  the header got past the lawn. At 844 by 390 the page does scroll from its edge.

**3. A partner is called boxed in while a stroke can be played from it.** This is rare and slight.

- *Input:* At 1280 by 800, in the Rose Garden, play (242, 24, 98, 87), (290.5, 37.5, 72, 32) and
  (124, 31, 100, 31). Drag your ball round Red until Placement reads 175.3°, and press Strike.
- *Right:* The page and the rule agree. README.md says that once a partner is boxed in, "you can only
  retake or start over".
- *Seen:* The panel says "There's no room for your ball anywhere round it, so the run can go no
  farther", but Strike is enabled, and plays a fourth stroke. Of 19 boxed-in leaves near this one, 2
  had such a gap. The strokes tried from them all ended the run.

### For the owner to decide

- **Should N work in a replay?** With three strokes standing, watch the gardener's round and press N.
  Your own run, which isn't showing, is gone for good. Start over is hidden there, and S, R and P do
  nothing.
- **Should a nudge in an older tab replace a newer run?** README.md says that it does. Even with bug 1
  mended, one touch of a slider there loses the other tab's strokes, with no warning.
- **Should Strength and Follow-through show their halves?** They move in halves and read in wholes.
  In the Vicarage, (64.5, 8, 61.5, 70) ends the run and (64.5, 8, 62, 70) passes hoop 1, and both read
  "62%". So a stroke that's copied from its readings may do something else.
- **Which run should "Replay it on the lawn" show if it's pressed while balls roll?** Pressed during a
  round's winning stroke, it replays the old record of 2 strokes, while the diagram now shows the
  full round of 3.

### Tried, with nothing found

- **Rulings and physics.** In all seven gardens, 14,500 random strokes were lined up in practice and
  compared with a separate referee and a small-step simulation. Room, contacts and forecasts agreed,
  and so did the ruling and the resting places of the 201 that were struck. Rattles were left out.
- **The gardener.** In 123 positions he kept every promise, and took under a second. He was as quick
  after 25 interruptions. Practice wrote nothing to the browser.
- **Kept runs.** 70 random bursts of drags, keys, practice, visits and replays each came back the same
  after a reload. So did a rolling stroke, Back from another page, and a restart of the browser.
- **Storage.** Runs that were cut short, out of range, deeply nested, another garden's or 40,000
  strokes long cost no star. Damaged records, two tabs playing at once, and full or forbidden storage
  did as README.md says.
- **Keys and layout.** Enter held on Strike and on Retake, letters with Alt or Meta, and widths from
  320 to 1920 pixels.

## 2027-01-09, of 38e39e3

This is a second review of the same code, and it looks where the first didn't. The built page was
tried in Chromium, with touch, screen sizes and high contrast emulated. Each case begins with nothing
saved. The first review's bugs and questions are still open.

### Bugs, worst first

All three are small, and none costs a record or a star.

**1. A finger that's on a slider as practice ends changes my own run.** This is rare, since it takes
a touch screen and a keyboard.

- *Input:* At 1280 by 800, in the Vicarage, press Practice, Ask the gardener and Use this stroke. That
  lines up (64.5, 8, 89, 70) for a retake. Press Practice again, and slide Strength to 50% with a
  finger. Press P, and then lift the finger, letting it slip 2 pixels.
- *Right:* My run still has (64.5, 8, 89, 70). README.md says that "practice never changes a record, a
  star or your run, except by Use this stroke". With a mouse, the stroke does stay.
- *Seen:* My run has (64.5, 8, 49.5, 70), and keeps it through a reload, with the retake still spent.
  Strike then ends the run, where the stroke that I paid for passes hoop 1.

**2. In a dark high-contrast theme, the diagram all but loses your ball and the hoops.**

- *Input:* Turn on `forced-colors: active` with a dark scheme, as Windows' dark contrast themes do.
  With (64.5, 8, 89, 70), (77, -20, 46, 50) and (262.5, -20, 89, 5) as the Vicarage's record, look at
  the diagram.
- *Right:* It can be read, as the lawn and the panel can. SPEC.md asks for the longest run as a
  diagram, and those who use such a theme need more contrast.
- *Seen:* The paper is black, and the ink is still #2b2a26, a contrast of 1.5 to 1. Your ball's paths,
  the hoops and the hoops' numbers can hardly be seen. Red's dashes can. Plain dark mode is fine.

**3. On a narrow phone, the page spills over the side when a run ends.** This is only a blemish.

- *Input:* At 360 by 740, with touch, play (0, 0, 10, 0) in the Vicarage.
- *Right:* The page still fits the screen, and the lawn keeps its size.
- *Seen:* As Strike becomes Play again, the lawn jumps from 344 pixels wide to 361, and the page to
  369. The right-hand boards and the panel's edge are off the screen. At 320 the page is 12 pixels too
  wide from the start, and 49 once the run ends. At 375 it fits. Other fonts will shift these figures.

### For the owner to decide

- **Should a ball that's knocked back out of a hoop score it?** In the Vicarage, (163.5, -11, 96.5, 20)
  gives "Through hoop 1", "Hit Red" and "Backward through hoop 1". Your ball stops just short of the
  hoop's line, and the page says "Hoop 1 passed". README.md's rule allows that, but in croquet the
  hoop wouldn't have been run.
- **Should the gardener wait for a slow connection?** With the server holding back his worker's script
  for 20 seconds, he was "thinking" for 20, even for the first stroke of his own round. His ticket
  asked for five. If the script fails outright, he answers at once.
- **Should a reload stay in that tab's garden?** Open two tabs, and go to the Fountain in the second.
  Play a stroke in the first tab's Vicarage, and reload it. It opens in the Fountain. The Vicarage's
  run is safe, but both tabs are now in one garden, where a nudge in one replaces the other's run.

### Tried, with nothing found

- **Rattles and extreme runs.** A separate model searched some 300 million strokes of playable runs,
  and 28 of its extremes were played on the page. They included a rattle of 201 collisions, strokes
  with 9 listed contacts, a run of 13 strokes, and a round under par. The rulings and the counts of
  contacts agreed, no frame took over 50 ms, and the buttons stayed on the screen at 1280 by 800.
- **What the gardener misses.** In 201 positions where the model found a way on, so did he, even where
  only 5 strokes in 400,000 had one. He finished the round in all 11 where the model could.
- **Interruptions.** 2,600 random presses, keys, drags and resizes, by mouse and by finger, many in the
  middle of a roll or a drag. Nothing crashed, each slider matched its reading, and practice saved
  nothing. Also How to play opened during a drag, a drag let go off the lawn, a frozen tab, keys with
  Ctrl or Caps Lock, and Enter held on buttons that move the focus.
- **Sound,** by the notes that were started: none when muted, after leaving a rolling stroke, or after
  a reload.
- **Storage that's full and then freed.** A star that was won meanwhile is saved with the next stroke.
- **Layout.** Dark mode, tablets and short windows. A replay or Practice it brings the lawn into view.
