# Rain on the Plans

A puzzle in which you build a village by post. The builder makes exactly what your letter says when
it arrives, and showers wash letters off on the way, so a BRIDGE may turn up as a RIDGE, and a
DRAGOON as a DRAGON. There are ten villages to finish, an open country for free play, and an album
of 50 drawn tiles, 30 of which can only be had by accident.

Pick a word and a plot, and the envelope shows what will arrive. **Wait** lets the showers drift,
and **Post it** sends the carrier. Build every blueprint to finish a village, and use few enough
letters for a gold seal. Progress is saved in the browser. "How to play" lists the keys.

    stet run --watch    # serves it at http://127.0.0.1:8080
    stet prove          # proves its claims
    stet test           # runs its tests, some of them in Chromium
    stet release        # writes the site to site/dist

It's written in Stet, as HTML and SVG. Stet's pages are experimental, and this one has only been
tried in Chromium.

## The rules

These come from SPEC.md:

- A soaking removes exactly one letter, and only if the result is in the illustrated vocabulary.
- The carrier takes the shortest existing route.
- Covered lanes protect the mail.
- The preview shows the word that will arrive, and that's what the builder makes.

These were decided here, where it's silent:

- A route keeps to lanes, arcades, arches and bridges, until its last step.
- Of routes that are equally short, the carrier keeps north, and then west. To be exact, look at the
  plots that only one of two routes crosses. The carrier avoids the last of them in reading order
  (A1, B1, … I6). Saved villages are replayed by this, so it mustn't change.
- Showers drift along their rows, one plot for each step or wait, and wrap round. They never move
  by the clock, so a preview can't go stale.
- Each step in the rain is one soaking, and so is the last step, on to the plot itself.
- If several letters could go, a blue shower takes the first and a purple one the last.
- You can build over a lane or your own work, but not over the post office or the old scenery.
- On a river you can only order what belongs in water, but whatever arrives there is built.
- Waiting and Undo are free. Undo leaves the album and the seals as they are.

## What's proved

Each of these holds for any map, weather and word, provided that the call returns.

- **Soaking** (words.stet). A soaking leaves a word of the vocabulary that's spelled the same but
  for one letter. It takes the letter nearest the wind of those that can go, and takes none only
  if none can.
- **The route** (route.stet). It leaves the post office, goes one plot at a time, and is on
  walkable plots until its last step. If any such route exists then one is found, and none is
  shorter.
- **The walk** (delivery.stet). The word is soaked once on each uncovered plot where it's raining
  as the carrier gets there, and nothing else changes it. A route that's covered all the way
  delivers the word as it was written.
- **The preview** (game.stet). It's that walk, along that route. A letter is refused only if there's
  no route, or the ground doesn't take the word. Posting builds the previewed word on the chosen
  plot and changes no other plot, and a refused letter changes nothing.
- **Undo** (journal.stet). Undoing a letter restores the record of moves from before it.

## What's only tested

- What those proofs take as given: where a shower is at each moment, which plots are adjacent, which
  tiles are walkable or covered, which words suit water, and that a shortened word is found in the
  vocabulary whenever it's there.
- That the page shows all this. Page tests read back the envelope, the route, the drops, the
  showers, the carrier's walk and the tiles, and play all ten villages to a gold seal.
- That replaying a saved game gives the same village, and what happens on a reload, with two tabs,
  with full storage and with a damaged save.
- That every word can be had in the open country, and how tiles join their neighbours.

No test says that a gold seal's number of letters is the fewest possible, only that it's enough.
The drawings were checked by eye, and nobody has listened to the sounds.

## The code

All of it is in site/src.

| Where | What |
|-|-|
| words, grid, land, route, weather, delivery, game | The rules, with no vars or views |
| level, levels, journal, progress | The villages, and what's saved |
| trip, wording, families | What the page acts out and says |
| play, keys, sound | The page's state |
| app, map/, desk/, dialogs/ | The views, each with its style sheet |
| art/ | The drawings, whose paints are in site/paints.css |

To add a word, give it a row in words.stet, and the compiler will ask for its drawing. A save holds
moves and not villages, so a new word or a changed map can alter a saved village.

The page uses Stet's look, icons, dialogs, toasts and shortcuts. It leaves out extra/undo, whose
history isn't saved, since here Undo outlasts a reload; extra/zoomable, since the whole map fits a
phone; and tooltips, since the album's captions have to work by touch.
