# Rain on the Plans

A puzzle in which you build a village by post. The builder makes exactly what your letter says when
it arrives, and showers wash letters off on the way, so a BRIDGE may turn up as a RIDGE, and a
DRAGOON as a DRAGON. There are ten villages to finish, an open country for free play, and an album
of 50 drawn tiles, 30 of which can only be had by accident.

Pick a word and a plot, and the envelope shows what will arrive. **Wait** lets the showers drift,
and **Post it** sends the carrier. Build every blueprint to finish a village, and use few enough
letters for a gold seal. Progress is saved in the browser. "How to play" lists the keys.

In **Villages** you can also make a village of your own, from grass or from a copy. Once you've
finished it, **Copy link** gives a link that holds the whole village, to post to a friend.

    stet run --watch    # serves it at http://127.0.0.1:8080
    stet prove          # proves its claims
    stet test           # runs its tests, some of them in Chromium
    stet release        # writes the site to site/dist

It's written in Stet, as HTML and SVG. Stet's pages are experimental, and this one has only been
tried in Chromium.

## The rules

These come from SPEC.md:

- A soaking removes exactly one letter, and only if the result is in the illustrated vocabulary.
- The carrier takes the shortest existing route.
- Covered lanes protect the mail.
- The preview shows the word that will arrive, and that's what the builder makes.

These were decided here, where it's silent:

- A route keeps to lanes, arcades, arches and bridges, until its last step.
- Of routes that are equally short, the carrier keeps north, and then west. To be exact, look at the
  plots that only one of two routes crosses. The carrier avoids the last of them in reading order
  (A1, B1, … I6). Saved villages are replayed by this, so it mustn't change.
- Showers drift along their rows, one plot for each step or wait, and wrap round. They never move
  by the clock, so a preview can't go stale.
- Each step in the rain is one soaking, and so is the last step, on to the plot itself.
- If several letters could go, a blue shower takes the first and a purple one the last.
- You can build over a lane, an arcade or your own work, but not over the post office or the old
  scenery, which includes the boats.
- On a river you can only order what belongs in water, but whatever arrives there is built.
- Every arrow in the album is a real soaking, and every real soaking has an arrow. So RIDE, which
  two words lead to, is drawn twice. An arrow is blue or purple if only that shower does the
  soaking, and grey if either does. A screen reader hears "In a blue shower, steam soaks into", with
  "the 5-letter word" in place of a word that hasn't been found.
- The dotted route shows across the clouds.
- Waiting and Undo are free. Undo leaves the album and the seals as they are. There's no Redo, so
  holding U takes back only one letter.
- Start over and Play it again can't be undone, so they ask first.
- In a tab that has missed another tab's move, Post it, Undo and Start over do nothing but catch
  up.
- A save that can't be read is never replaced without the player being told and its text being
  kept. One unknown word is enough to make it unreadable. The notice stays until it's dismissed or
  the page is left, and the game can be played meanwhile.
- A page that opens on such a save starts a new game. A tab that was already being played keeps the
  game that it has, and its notice says that instead.
- The text stays in place until the first move, and is then under "rain-on-the-plans.unread". Only
  the latest such text is kept, and the page offers no way to load it. While there's no room for
  the copy, the text stays in place and moves aren't saved.
- In a save that's been edited but can be read, a letter that couldn't have been posted builds
  nothing, the album counts each accident once, and a result with fewer letters than the village
  has blueprints earns no seal. The rest of it is believed.
- On a phone on its side, the whole map, the envelope, Wait and Post it are in sight together, and
  the page doesn't scroll. The brief and the stamps scroll by themselves, and notices go over the
  brief. That layout is for any window from 560 to 960 pixels wide and up to 450 high.
- In any window at least 360 pixels wide and 550 high, in any village, the whole map, the envelope's
  answer with its line about the rain, Wait and Post it are in sight together, and none covers
  another. The map may shrink, but a plot is at least 24 pixels across. The brief gets the height
  that's left, scrolls by itself if it needs more, and scrolls to a hint that's opened. The stamps
  may scroll too. A notice may lie over the brief or the map until it goes, but not over the
  envelope or its buttons. Smaller windows, but for a phone on its side, may have to be scrolled.
- Up to 820 wide, the desk is under the map in an upright window, and otherwise beside it. It's
  smaller if such a window is up to 820 high, in any window from 550 to 640 high, and for a village
  with over 7 stamps in a wide window up to 880 high.
- The first release let a letter replace an old boat. Such a save gets its boat back, and that
  letter builds nothing, but takes as long as it did. So later letters arrive as they did, unless
  one crossed what it built. That one may build nothing, and those after it may meet other weather.

### Villages that players make

These come from the tickets:

- A village has a title of up to 40 characters, exactly one post office, at most one shower to a
  row, any of the 20 stamps, and up to 8 blueprints. Bridges and boats stand on rivers, and all else
  on grass. A blueprint's word is in the maker's album, unless it came with a copy, and it has its
  own plot, without scenery, the post office or that very tile. An edit that breaks these is
  refused with the reason, and so is playing without a title, a stamp and a blueprint.
- Every rule above holds in these villages. They have no hint.
- Decorating is painting that changes a plot's scenery and nothing else: putting it on bare ground,
  swapping it, or taking it away and leaving the same ground. It clears nothing and asks nothing.
  The letters, what they built, the weather, Undo and the seal stay, and the link has the new
  scenery and the same gold seal. It changes no other village. The workshop says that it's free.
- Any other change to the map, showers, stock or blueprints clears the village's letters, seal and
  link, and asks first if it has any of them. Changing the title clears nothing.
- Copy link needs a finish in at most 30 letters. The gold seal is for the maker's fewest. A link
  has at most 2,000 characters, and opens as exactly the village that its maker finished.
- Every village that opens from a link can be finished within its gold seal. A link that's damaged,
  breaks a limit or doesn't show that is refused with a notice, and the save is untouched.
- Opening a link adds its village, or resumes it. A received village can be copied, but not edited.
  Its brief says that the builder makes whatever arrives, that rain washes letters off, and that it
  can pay to wait. With any number of stamps, that shows without scrolling at 1366x657 under a title
  of one line, and at 1280x720 under one of 40 Ws.
- Of links that are opened at once, each has its village kept, once, or its tab says why it wasn't
  opened. Opening a link never undoes a move in another tab, and a deleted village stays deleted.
- A browser keeps 30, and drops none to make room. Deleting one asks first. Making, receiving or
  deleting a village never changes another, its progress, its seal or the album.

These were decided here:

- A character is what a reader sees as one, so a flag or a family emoji counts once. So that it fits
  a link, a title also has at most 400 code points, which 40 of the longest emoji just reach.
- A title with nothing but spaces, control characters and zero-width characters counts as no title.
  Beside a visible character, they're kept as they are.
  - Spaces are Unicode's White_Space characters, and the blank Braille pattern, U+2800.
  - Control characters are U+0000 to U+001F, and U+007F to U+009F.
  - Zero-width characters are Unicode's Default_Ignorable_Code_Point ones, such as U+200B to U+200F,
    U+2060, U+FEFF, the soft hyphen, the Hangul fillers, variation selectors and tags. So are U+FFF9
    to U+FFFC, and U+13430 to U+1343F.
- While a village has no title it gives no link, but it keeps its finish, so the link comes back with
  the title. A link with no title is refused. A village that an earlier release saved with a blank
  one is listed as "Untitled", and loses nothing. If it was received it can still be played, and if
  it's the player's own it opens in the workshop.
- Painting replaces what's on a plot. Grass and River leave it bare, and Post office moves the one
  that there is. A bridge or a boat needs the river to be there first.
- Decorating is refused on a plot that one of the village's letters was posted to, or one of its
  best finish's, even after Start over. Scenery there would turn that letter away, and so cost what
  it built, or the link. Undo frees the first kind of plot. A shorter finish that does without it,
  or an edit that clears the village, frees the second.
- The second kind is free too while the village stands finished in as few letters as its best, none
  of which went there. Decorating it makes those letters the best finish, which the link then holds.
- An edit that changes nothing clears nothing. A blueprint that came with a copy can't be put back
  once it's removed, unless its word is in the album.
- A maker's first finish earns gold, even in over 30 letters, and a finish in fewer lowers the
  number. Finishing again in as many or more leaves the link as it was.
- A link holds the maker's letters, which is how it shows that the village can be finished, and its
  gold seal is for as many as it holds. The page never shows them, but they aren't encrypted.
- The village comes after the link's `#`, which a browser doesn't send to a server. The page takes
  it off the address once it's been opened or refused. The longest is 1,817 characters, which leaves
  180 for the page's own address.
- Opening a link doesn't write the save. The link is stored under a key of its own, which begins
  "rain-on-the-plans.link.". Every tab shows its village at once, and the next move in any tab
  writes it to the save and removes that key.
- If links that are opened at once compete for the last room, all tabs agree on which get it. A tab
  that loses may show its village for a moment before it says so. If it's closed or reloaded in that
  moment, its link waits unseen, and is opened when there's room.
- A notice of a refused link, or of having no room, stays until it's dismissed or the next replaces
  it. If the browser won't copy a link, the page shows it to be copied by hand.
- Whether a village is being edited is saved, as the choice of village is. So a reload comes back
  to it, and every tab shows the same. In a tab that has missed another tab's move, Delete and any
  edit but the title's do nothing but catch up, and say so.
- These villages are in the same save as the rest. One that's been edited there to break the rules
  for a map, showers, stock or blueprints makes the save unreadable.

A village can still be lost in these ways:

- Two tabs make a move within milliseconds, and the move that's lost is the one that made the
  village. Or it's the first move after the village's link was opened, and the other tab hadn't yet
  heard of that link.
- Storage is full or blocked, and the page is left before a move has been saved. The page says that
  it couldn't save.
- The save can't be read. The page says so, and keeps only the latest such text.
- A tab that's still running an older release writes over the save.
- The browser's data is cleared, or the browser is killed before it has written to disk, which can
  take it a minute.

## What's proved

These hold for any map, weather and word. They cover the game's rules, what it saves, and its asking
before it clears or deletes. That the page shows what the rules say, and never hangs or panics, is
only tested.

In playing:

- **Soaking** (words.stet). A soaking leaves a word of the vocabulary that's spelled the same but
  for one letter. Of the letters that can go, a blue shower takes the first and a purple one the
  last. It takes none only if none can go.
- **The route** (route.stet). It leaves the post office, goes one plot at a time, and is on lanes,
  arcades, arches and bridges until its last step. If any such route exists then one is found, and
  none is shorter. Of those that are as short, it has the lowest toll, where each plot costs twice
  the one before it in reading order. That this keeps north, and then west, is only tested.
- **The weather** (weather.stet). A shower starts on its own plots, moves one plot downwind at each
  step, and wraps round. It rains where there's a shower, and nowhere else.
- **The walk** (delivery.stet). The word is soaked once on each uncovered plot where it's raining
  as the carrier gets there, and nothing else changes it. Only arcades, arches and the post office
  are covered, and a route that's covered all the way delivers the word as it was written.
- **The preview** (game.stet). It's that walk, along that route. It refuses a letter if there's no
  route, if the plot has the post office or old scenery, or if it's a river and the word doesn't
  suit water. It refuses no other, and the reason that it gives is true.
- **Posting** (progress.stet). A letter is sent if the preview accepts it, the word is in stock and
  the village isn't finished. Otherwise nothing changes. The previewed word is built on the chosen
  plot, the letter is counted, and the showers drift for as long as the walk took. No other plot or
  village changes.
- **The old scenery** (journal.stet). No letter can replace or remove it, or move the post office or
  a river, even a letter that's been edited into a save. Scenery is every tile that a village starts
  with but lanes, arcades and bridges.
- **Undo** (progress.stet). It takes back only the last letter. Undoing the letter that was just
  posted brings back the village, the weather and the count of letters from before it, however long
  the player has waited since.
- **Start over** (progress.stet, app.stet). It clears one village, and only after a yes.
- **Waiting** (journal.stet). It moves the weather on by a step, builds nothing and costs no letter.
  The count of waits can't overflow.
- **The album and the seals** (progress.stet). A new game has no seals and no accidents. The album
  gains the word that was built and no other, and counts each accident once. Finishing earns gold
  within the gold seal's number of letters, or if the village has no such number yet. Otherwise it
  earns red, unless the village has gold already. Wait, Undo and Start over change neither the album
  nor the seals.

In making and sending, where a village's *design* is its map, showers, stock and blueprints, and not
its title:

- **A design** (design.stet, village.stet). It has one post office, on bare grass, at most one
  shower to a row, only stamps in its stock, and at most 8 blueprints, each on its own plot without
  scenery, the post office or that very tile. The village is played with exactly that design, and no
  hint. An edit adds a blueprint only for a word in the album. That an edit within these limits is
  accepted, and does what its control says, is only tested.
- **Editing** (progress.stet, app.stet). Any change to a design but decorating clears that village's
  letters, seal and link. Until the maker has said yes, no change to a design takes away a letter,
  what it built, the seal or the link, or alters the gold seal's number. No edit changes another
  village or the album, and a received village is never edited.
- **The title** (progress.stet). A new title changes nothing else in the save. But a village has no
  link while its title is blank, and blanking it doesn't ask.
- **Decorating** (design.stet, journal.stet, progress.stet). It's any painting that keeps the
  ground, and neither lays nor covers a lane, an arcade or a bridge. Besides the refusals that any
  edit can get, it's refused on a plot that one of the village's letters was posted to, or one of
  its best finish's unless the village's letters finish it in as few. Otherwise it needs no yes, and
  changes only the design, and the best finish if that went to the plot. The letters build what
  they did and leave the same weather, and the village keeps its link and its gold seal's number.
- **Opening a link** (link.stet, journal.stet, progress.stet). Every village that opens, whoever
  wrote the link, is within the limits, has a gold seal for 1 to 30 letters, and can be finished in
  that many. The page checks each link by playing its letters, and what's proved is that the check
  is right and can't be gone round. Different links open as different villages, and one that's been
  received before is resumed and not added again.
- **Giving a link** (link.stet, village.stet). A village has one if it can be played, it has a title
  within the limits, and its recorded best finish completes this very design in at most 30 letters.
  No other village has. Playing replaces a best finish only by a shorter one, and never in a received
  village. That a link opens as exactly its village is checked on every call, by reading it back.
- **Keeping** (progress.stet, app.stet). Making a village, or receiving a new one, adds it unplayed,
  unless 30 are kept, when it's refused. A village is deleted only after a yes. None of the three
  changes another village, its letters, its best result or the album.
- **Links that are waiting for a move** (progress.stet, sharing.stet). However many there are, each
  is taken in unless 30 villages are kept, and one that's newly taken in has its village kept. They
  change no village that was there, no letter, no best result and not the album. One that the save
  has noted as taken in stays noted, and adds nothing again. Opening a link never calls the code that
  writes the save. Storing the links, and telling a tab that there's no room, are only tested.

Post it, Undo, Start over, Delete and changes to a design also have this proved: they do nothing if
the save has changed since the player saw it, as when another tab has made a move.

The proofs rely on all of a village's scenery being marked to stay, and on each blueprint having its
own plot and starting unbuilt. That's checked for the ten villages as the page is built, and proved
for the ones that players make. The compiler also checks that only `save.change`, the inbox of links
and the Mute button write to the browser's storage.

## What's only tested

The proofs stop at `Progress` and the village that it replays. Apart from the questions before
Start over, an edit and Delete, they don't cover the page's state, the views or the browser's
storage. Nor do they show that the search for a route ends, or never panics.

- That the page passes the proved functions the save, the word and the plot that it showed, and
  draws what they return. Page tests read back the envelope, the route, the drops, the showers, the
  carrier's walk, the tiles and where they're drawn, and play all ten villages to a gold seal.
- Which letters are shown as washed off, and that no shower moves by the clock.
- That the album's arrows are just the 32 soakings, each with the right shower, both as they're
  drawn and as they're labelled for a screen reader, and that it fits 360 pixels. Nobody has tried
  it with a real screen reader. The colours themselves, and the route over the clouds, were checked
  by eye.
- That each edit does what its control says, that a refusal gives the right reason, that a tile is
  on its proper ground, and that a copy is its village as it starts.
- That a maker's finish is recorded as the solution, and that a new village's id is never that of
  one of the ten or the open country.
- That reading a link back never fails, on random villages, on copies of the ten and on the largest.
  That a link fits 2,000 characters, that one that's cut short or has a character changed is
  refused, and that a refusal leaves the save's text as it was. link.tests records one link, and the
  numbers that links give to words.
- Which characters are blank in a title. Every character is tried, against Unicode's tables.
- That a village can be made by keyboard alone, and by touch at 390x700 and 667x375.
- That the album's recipes work, and that a key that's held down costs at most one letter.
- What happens on a reload, with two tabs that miss each other's moves, with full storage and with a
  damaged or edited save. Two tabs that save within milliseconds can still lose a move.
- That links that are opened at once lose nothing, with or without room, while another tab posts,
  makes or deletes. The tests give each tab its own copy of storage, and merge the copies afterwards.
  Real tabs in Chromium were tried by hand.
- That an unreadable save is told of and kept exactly, whichever move replaces it, and whether or
  not the tab heard of it. Sessions of damage, moves and reloads are drawn at random.
- That the game stays in sight at 844x390 and 667x375, through all ten villages and with each of the
  open country's stamps, and at 667x375 through the largest village that can be made. That's in
  Chromium with a touch screen emulated, and not on a real phone.
- That it's in sight at 390x700 and 1280x720 as each of the eleven starts, with or without its hint,
  and in a received village with the longest title, 20 stamps and 8 blueprints. That a received
  village's brief says what the game is, and shows that on a laptop with each number of stamps. That
  the workshop says that scenery is free.
- That it's in sight in windows from 360x550 up: at 12 ordinary sizes, on each side of every size at
  which the layout changes, and at sizes drawn at random. That's with 1 to 20 stamps, the longest
  answer and refusal, and notices, in Chromium at the browser's usual size of text.
- That the lowest toll is the rule for ties as it's worded above, and is the route that the first
  release took. Both are compared with slower searches, on random maps.
- That the first release's saves give the same villages. saves.tests records two of them, every
  soaking, and a checksum of each level.
- That every word has a picture of its own and can be had in the open country, and how tiles join
  their neighbours.

No test says that a gold seal's number of letters is the fewest possible, only that it's enough.
The drawings were checked by eye, as was the dialog for a link that the browser won't copy, and
nobody has listened to the sounds.

## The code

All of it is in site/src.

| Where | What |
|-|-|
| words, grid, land, route, weather, delivery, game | The rules, with no vars or views |
| level, levels, journal, progress | The villages, and what's saved |
| design, village, link | Villages that players make, and how they're sent |
| trip, wording, families | What the page acts out and says |
| play, making, sharing, save, inbox, keys, sound | The page's state |
| app, map/, desk/, dialogs/, workshop/ | The views, each with its style sheet |
| art/ | The drawings, whose paints are in site/paints.css |

To add a word, give it a row at the end of the table in words.stet, since links know a word by its
place, and the compiler will ask for its drawing. A save holds moves and not villages, so a new word
or a changed map can alter a saved village, or spoil a link's solution. saves.tests fails if it
changes a soaking or a level.

The page uses Stet's look, icons, dialogs, toasts, tabs and shortcuts. It leaves out extra/undo, whose
history isn't saved, since here Undo outlasts a reload; extra/zoomable, since the whole map fits a
phone; extra/tree_view, which draws an outline of rows that fold, where the album needs pictures
joined by arrows; combobox and its MultiSelect, since a maker picks stamps and blueprints by their
pictures, without a phone's keyboard over the map; and tooltips, since the album's captions have to
work by touch.
