# Rain on the Plans

Rain on the Plans is a word puzzle for the browser, in which you build a village by post. The
builder makes exactly what your letter says when it arrives, and showers wash letters off on the
way, so a BRIDGE may turn up as a RIDGE. The puzzle is to choose the word, the route and the moment
so that the right tile gets built, in as few letters as you can.

There are ten villages to finish, an open country for free play, and an album of 50 drawn tiles, 30
of which can only be had by accident. You can also make a village of your own, and send it to a
friend as a link. Your game is saved in the browser.

## Running it

The game is written in Stet, as HTML and SVG. Run these commands from this folder.

    stet run --watch    # serves it at http://127.0.0.1:8080
    stet prove          # proves its claims
    stet test           # runs its tests, some of them in Chromium
    stet release        # writes the site to site/dist

A new game opens on village 1, which wants a BRIDGE at F3 and a HOUSE at H2. This earns its gold
seal:

1. BRIDGE is already addressed to F3, but the envelope says "Will arrive as RIDGE". Press **Wait**
   twice, so that the showers drift, and it says "Will arrive as BRIDGE".
2. Press **Post it**, and let the carrier walk there.
3. Press the HOUSE stamp, and then the plot H2. The envelope says "Will arrive as HOSE". Press
   **Wait** three times, and it says "Will arrive as HOUSE".
4. Press **Post it**. The village says "Built with 2 letters, which earns the gold seal."

**How to play** lists the keys. In **Villages** you can make your own, from grass or from a copy,
and once you've finished it, **Copy link** gives a link that holds the whole village.

## The rules

### What must always hold

- A soaking removes exactly one letter, and only if the result is in the illustrated vocabulary.
- The carrier takes the shortest existing route, and covered lanes protect the mail.
- The preview shows the word that will arrive, and that's what the builder makes.
- Start over, Play it again and Delete can't be undone, so they ask first. So does an edit that
  would clear a village's letters, seal or link.
- Making, receiving, editing or deleting a village never changes another village, its progress, its
  seal or the album.
- A link opens as exactly the village that its maker finished, and every village that opens from a
  link can be finished within its gold seal.
- A save that can't be read is never replaced without the player being told and its text being kept.

### Routes, rain and building

- A route keeps to lanes, arcades, arches and bridges, until its last step.
- Of routes that are equally short, the carrier keeps north, and then west. To be exact, look at the
  plots that only one of two routes crosses. The carrier avoids the last of them in reading order
  (A1, B1, … I6). Saved villages are replayed by this, so it mustn't change.
- Showers drift along their rows, one plot for each step or wait, and wrap round. They never move by
  the clock, so a preview can't go stale. The dotted route shows across their clouds.
- Each step in the rain is one soaking, including the last step, on to the plot itself. If several
  letters could go, a blue shower takes the first and a purple one the last.
- You can build over a lane, an arcade or your own work, but not over the post office or the old
  scenery, which includes the boats.
- On a river you can only order what belongs in water, but whatever arrives there is built.

### Undo, seals and the album

- Building every blueprint finishes a village. That earns a gold seal if it took no more letters
  than the village's number, and otherwise a red one.
- Waiting and Undo are free, and Undo takes away no seal and nothing from the album. There's no
  Redo, so holding U takes back only one letter.
- Every arrow in the album is a real soaking, and every real soaking has an arrow. So RIDE, which
  two words lead to, is drawn twice. An arrow is blue or purple if only that shower does the
  soaking, and grey if either does. A screen reader hears "In a blue shower, steam soaks into", with
  "the 5-letter word" in place of a word that hasn't been found.

### Making a village

- A village has exactly one post office, at most one shower to a row, any of the 20 stamps, and up
  to 8 blueprints. Bridges and boats stand on rivers, and all else on grass. Each blueprint has its
  own plot, without scenery, the post office or that very tile. An edit that breaks one of these
  rules is refused with the reason.
- A blueprint's word has to be in the maker's album. One that came with a copy needn't be, but then
  it can't be put back once it's removed.
- Painting replaces what's on a plot. Grass and River leave it bare, and Post office moves the one
  that there is. A bridge or a boat needs the river to be there first.
- A village needs a title, a stamp and a blueprint before it can be played. Until then it opens in
  the workshop, and Play says what's missing. It's played like the ten, but has no hint.
- A maker's first finish earns gold, even in over 30 letters. The gold seal is for their best
  finish, which playing only ever replaces with a shorter one.
- A browser keeps 30 made and received villages, and drops none to make room.

### Changing a village

- Decorating is painting that changes a plot's scenery and nothing else, by putting it on bare
  ground, swapping it, or taking it away and leaving the same ground. It's free, as the workshop
  says, and asks nothing. The letters, what they built, the weather, Undo and the seal all stay, and
  the link has the new scenery and the same gold seal.
- Decorating is refused on a plot that one of the village's letters was posted to, since scenery
  there would turn that letter away. Undo frees such a plot.
- It's also refused on a plot that the best finish posts to, even after Start over, since that would
  cost the link. A shorter finish that does without the plot frees it, and so does clearing the
  village. It's free too while the village stands finished in as few letters as its best, none of
  which went there. Decorating it then makes those letters the best finish, which the link holds.
- Any other edit that changes the map, showers, stock or blueprints clears the village's letters,
  seal and link. Changing the title clears nothing.

### Titles

- A title has up to 40 characters. A character is what a reader sees as one, so a flag or a family
  emoji counts once. So that it fits a link, a title also has at most 400 code points, which 40 of
  the longest emoji just reach.
- A title with nothing but spaces, control characters and zero-width characters counts as no title.
  Beside a visible character, they're kept as they are.
  - Spaces are Unicode's White_Space characters, and the blank Braille pattern, U+2800.
  - Control characters are U+0000 to U+001F, and U+007F to U+009F.
  - Zero-width characters are Unicode's Default_Ignorable_Code_Point ones, such as U+200B to U+200F,
    U+2060, U+FEFF, the soft hyphen, the Hangul fillers, variation selectors and tags. So are U+FFF9
    to U+FFFC, and U+13430 to U+1343F.
- A village with no title is listed as "Untitled", and loses nothing. It gives no link, but keeps
  its finish, so the link comes back with the title. One that an earlier release received with a
  blank title can still be played.

### Links

- Copy link needs a title, and a finish in at most 30 letters. If the browser won't copy the link,
  the page shows it to be copied by hand.
- A link holds the maker's best finish, which is how it shows that the village can be finished, and
  its gold seal is for that many letters. The page never shows them, but they aren't encrypted.
- A link has at most 2,000 characters. The village takes at most 1,817, which leaves 180 for the
  page's own address. It comes after the `#`, which a browser doesn't send to a server, and the page
  takes it off the address once it's been opened or refused.
- A link that's damaged, breaks a limit, has no title or doesn't show a finish is refused with a
  notice, and the save is untouched. A notice of a refused link, or of having no room, stays until
  it's dismissed or the next replaces it.
- Opening a link adds its village, or resumes it. A received village can be copied, but not edited.
  Its brief says that the builder makes whatever arrives, that rain washes letters off, and that it
  can pay to wait.
- Opening a link doesn't write the save, so it never undoes a move in another tab. The link waits
  under a key of its own, which begins "rain-on-the-plans.link.". Every tab shows its village at
  once, and the next move in any tab writes it to the save and removes that key. A village that's
  deleted stays deleted.
- Of links that are opened at once, each has its village kept, once, or its tab says why not. If
  they compete for the last room, all tabs agree on which get it. A tab that loses may show its
  village for a moment before it says so. If it's closed or reloaded in that moment, its link waits
  unseen, and is opened when there's room.

### Saves and tabs

- One save holds every village, including the made and received ones. It also holds which village
  the player is in, and whether it's being edited, so a reload and every tab show the same.
- In a tab that has missed another tab's move, Post it, Undo, Start over, Delete and any edit but
  the title's do nothing but catch up. Delete and the edits say so.
- One unknown word is enough to make a save unreadable, and so is a village that's been edited there
  to break the rules for a map, showers, stock or blueprints. A page that opens on such a save
  starts a new game, and a tab that was already being played keeps the game that it has. Its notice
  says which, and stays until it's dismissed or the page is left. The game can be played meanwhile.
- The unreadable text stays in place until the first move, and is then under
  "rain-on-the-plans.unread". While there's no room for that copy, the text stays in place and moves
  aren't saved.
- In a save that's been edited but can be read, a letter that couldn't have been posted builds
  nothing, the album counts each accident once, and a result with fewer letters than the village has
  blueprints earns no seal. The rest of it is believed.
- The first release let a letter replace an old boat. Such a save gets its boat back, and that
  letter builds nothing, but takes as long as it did. So later letters arrive as they did, unless
  one crossed what it built. That one may build nothing, and those after it may meet other weather.

### Windows

- In any window at least 360 pixels wide and 550 high, in any village, the whole map, the envelope's
  answer with its line about the rain, Wait and Post it are in sight together, and none covers
  another. The map may shrink, but a plot is at least 24 pixels across. A notice may lie over the
  brief or the map until it goes, but not over the envelope or its buttons.
- In those windows the brief gets the height that's left, scrolls by itself if it needs more, and
  scrolls to a hint that's opened. The stamps may scroll too. With any number of stamps, a received
  village's brief shows without scrolling at 1366x657 under a title of one line, and at 1280x720
  under one of 40 Ws.
- Up to 820 wide, the desk is under the map in an upright window, and otherwise beside it. It's
  smaller if such a window is up to 820 high, in any window from 550 to 640 high, and for a village
  with over 7 stamps in a wide window up to 880 high.
- A window from 560 to 960 wide and up to 450 high is laid out as a phone on its side. The whole
  map, the envelope, Wait and Post it are in sight together, and the page doesn't scroll. The brief
  and the stamps scroll by themselves, and notices go over the brief.

## Limits

- Stet's pages are experimental, and this one has only been tried in Chromium. Nobody has tried it
  on a real phone or with a real screen reader, or has listened to its sounds.
- A window under 360 wide or 550 high may have to be scrolled, unless it's a phone on its side.
- On a phone, Delete's question doesn't wrap a title of 40 Ws. About half of the title is cut off
  and the dialog scrolls sideways, though its buttons stay in sight.

A village can still be lost in these ways:

- Two tabs that save within milliseconds can lose a move. That move may be the one that made the
  village, or the first move after the village's link was opened, if the other tab hadn't yet heard
  of that link.
- Storage is full or blocked, and the page is left before a move has been saved. The page says that
  it couldn't save.
- The save can't be read. The page says so, but keeps only the latest such text, and offers no way
  to load it.
- A tab that's still running an older release writes over the save.
- The browser's data is cleared, or the browser is killed before it has written to disk, which can
  take it a minute.

## What's proved

These hold for any map, weather and word, and cover the game's rules and what it saves.

- **Soaking** (words.stet). It leaves a word of the vocabulary that lacks just one letter, the first
  that can go in a blue shower and the last in a purple one. It takes none only if none can go.
- **The route** (route.stet). If any route keeps to the lanes then one is found, and none is
  shorter. Of those as short, it has the lowest toll, where each plot costs twice the one before it.
- **The walk** (weather.stet, delivery.stet). Showers drift as the rules say. The word is soaked
  once on each uncovered plot where it's raining as the carrier gets there, and nothing else changes
  it. Only arcades, arches and the post office are covered.
- **The preview** (game.stet). It's that walk, along that route. It refuses a letter just if there's
  no route, the plot has the post office or old scenery, or it's a river and the word doesn't suit
  water. The reason that it gives is true.
- **Posting** (progress/playing.stet). A letter is sent just if the preview accepts it, its word is
  in stock and the village isn't finished. The previewed word is built on the chosen plot, the
  letter is counted, and the showers drift for as long as the walk took. No other plot or village
  changes.
- **The old scenery** (journal.stet). No letter can replace it, or move the post office or a river,
  even a letter that's been edited into a save.
- **Wait, Undo and Start over** (journal.stet, progress/). Waiting only moves the weather, and its
  count can't overflow. Undo takes back only the last letter, and undoing one that was just posted
  brings back the village, the weather and the count of letters from before it. Start over clears
  one village. None of them changes the album or the seals.
- **The album and the seals** (progress/playing.stet). A new game has no seals or accidents. The
  album gains the word that was built and no other, and counts each accident once. A finish earns
  the seal that the rules give it, and never turns gold to red.
- **A design** (design.stet, village.stet). A village's map, showers, stock and blueprints keep to
  their limits, and the village is played with exactly that design. An edit adds a blueprint only
  for a word in the album.
- **Editing** (progress/). Any change to a design but decorating clears that village's letters, seal
  and link. Until the maker has said yes, none takes away a letter, what it built, the seal or the
  link, or alters the gold seal's number. No edit changes another village or the album, and a
  received village is never edited.
- **Decorating** (progress/decorating.stet). Besides the refusals that any edit can get, it's
  refused just where the rules above say. Otherwise it needs no yes, and changes only the design,
  and the best finish if that went to the plot. The letters build what they did, in the same
  weather.
- **The title** (progress/drafts.stet). A new title keeps a maker in the workshop if they were
  there, and changes nothing else in the save. But blanking it withholds the link without asking.
- **Giving a link** (link.stet, village.stet). A village has one just if it has a stamp, a blueprint
  and a title within the limits, and its recorded best finish completes this very design in at most
  30 letters. Playing replaces a best finish only by a shorter one, and never in a received village.
  That a link opens as exactly its village is checked on every call, by reading it back.
- **Opening a link** (link.stet). Every village that opens, whoever wrote the link, is within the
  limits, and can be finished within a gold seal for 1 to 30 letters. The page checks each link by
  playing its letters, and what's proved is that the check is right and can't be gone round.
  Different links open as different villages, and opening one never calls the code that writes the
  save.
- **Keeping** (progress/keeping.stet). A new village is added unplayed, unless 30 are kept, and one
  that's been received before is resumed. Making, receiving or deleting one changes no other
  village, and not the album.
- **Waiting links** (progress/waiting_links.stet). Each new one has its village kept, unless 30 are.
  They change no village that was there, no letter, no best result and not the album. One that the
  save has noted as taken in stays noted while it waits, and adds nothing again.
- **Asking first** (app.stet, progress/). Start over, Delete and an edit that clears work happen
  only after a yes. They, Post it, Undo and every other change to a design do nothing if the save
  has changed since the player saw it.

The proofs rely on all of a village's scenery being marked to stay, and on each blueprint having its
own plot and starting unbuilt. That's checked for the ten villages as the page is built, and proved
for the ones that players make. The compiler also checks that only `save.change`, the inbox of links
and the Mute button write to the browser's storage.

## What's only tested

Apart from asking first, the proofs don't cover the page's state, the views or the browser's
storage. Nor do they show that the page, or its search for a route, never hangs or panics. Tests
cover these:

- The page passes the proved functions what it showed, and draws what they return. Tests read back
  the envelope, the map and the walk, and play the example above and all ten villages to a gold
  seal. No shower moves by the clock, and a key that's held down costs at most one letter.
- The lowest toll keeps north and then west, and is the route that the first release took. Both are
  compared with slower searches, on random maps.
- The album's arrows are just the 32 soakings, both as drawn and as labelled. Its recipes work, and
  it fits 360 pixels. Every word has its own picture and can be had in the open country, and tiles
  join their neighbours.
- An edit within the limits is accepted and does what its control says, and a refusal gives the
  right reason. A tile is on its proper ground, a copy is its village as it starts, a maker's finish
  is recorded, and a new village never takes a built-in one's id. A village can be made by keyboard
  alone, or by touch. Every character is tried as a title, against Unicode's tables.
- Reading a link back never fails, the largest fits 2,000 characters, and one that's cut short or
  has a character changed is refused. Links that are opened at once lose nothing, with or without
  room. Those tests give each tab its own copy of storage, and real tabs were tried by hand.
- Reloads, tabs that miss each other's moves, full storage, and edited or unreadable saves go as the
  rules say. Saves and a link that earlier releases wrote still give the same villages.
- The game is in sight in windows from 360x550 up, at ordinary sizes, random ones and on each side
  of the layouts' boundaries, and on a phone's side at 844x390 and 667x375. That's with 1 to 20
  stamps, the longest answer and notices, at the usual size of text and with an emulated touch
  screen.

No test says that a gold seal's number of letters is the fewest possible, only that it's enough. The
drawings, the arrows' colours, the route over the clouds and the dialog for a link that the browser
won't copy were checked by eye.

## The code

### What it calls things

| A player sees | The code says |
|-|-|
| A village, as it starts | A `Level` is any village that can be played. The ten are also called commissions, and the `Commission` view shows any level's brief. |
| A village, as it stands | A `Game` is a level's `Land` and weather now. It's replayed from a `Journal` of `Letter`s, since only the moves are saved. |
| A made or received village | A `Village` has a title, a `Design` and a best finish, which is its `solution`. Those in the save are `kept`, and the one in the workshop is the draft. `Village.level` turns it into a `Level`. |
| A blueprint | It's a `Wish` in the rules, and a plan where it's drawn or on the envelope. |
| The stamps | They're a level's `stock` of `Word`s. A word that's never in stock is an accident. |
| The gold seal's number | It's a level's `par`. |
| Old scenery, and the post office | Their plots are listed, as a listed building is. |
| A blue or a purple shower | Its `Wind` is from the `west` or the `east`. |
| A letter's walk | A `Delivery` says what `arrives`, and a `Trip` acts it out. |
| A brush in the workshop | A `Patch` is what it paints, and an `Edit` is any change to a design. |
| A link | Its code is what follows the `#`. Once it's opened, it's a `WaitingLink` in the inbox, until a move saves it. |
| The saved game | It's a `Progress`, which only its own functions can change. |

### Where things are

The code is in site/src, and each x.tests beside an x.stet tests it.

| Where | What it holds |
|-|-|
| words, grid, land, route, weather, delivery, game | These are the rules, with no vars or views. |
| level, levels, journal | These are the ten villages, the open country, and the moves made in one. |
| design, village, link | These are the villages that players make, and how a link spells one. |
| progress, progress/ | This is what's saved, with a part for each kind of change to it. |
| trip, wording, families | These are what the page acts out and says. |
| play, making, sharing, receiving, inbox, save, notices, keys, sound | These hold the page's state. receiving.stet tells a link's whole way into the save. |
| app, map/, desk/, dialogs/, workshop/ | These are the views, each with its style sheet. site/layouts.css names the layouts, and has every rule that depends on the window's size. |
| art/ | These are the drawings, whose paints are in site/paints.css. |
| testing/ | These are the samples and steps that tests share. No test borrows from anywhere else. |

Spec functions such as `is_needed`, `is_sound`, `is_fit_to_send` and `solves`, the tests' slow
models, and the plain numbers in claims all repeat the code on purpose. Keep them apart from what
they check, or one slip will change both.

To add a word, give it a row at the end of the table in words.stet, since links know a word by its
place, and the compiler will ask for its drawing. A save holds moves and not villages, so a new word
or a changed map can alter a saved village, or spoil a link's solution. saves.tests fails if it
changes a soaking or a level.

The page uses Stet's look, icons, dialogs, toasts, tabs and shortcuts. It leaves out extra/undo,
whose history wouldn't outlast a reload, and extra/zoomable, since the whole map fits a phone. The
album needs pictures joined by arrows and captions that work by touch, so it has neither
extra/tree_view nor tooltips. Makers pick words by their pictures, since combobox and its
MultiSelect would put a phone's keyboard over the map.
