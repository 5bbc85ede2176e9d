# Reviews

## 2027-01-09, at a76fe7e

One bug, in the layout. No preview was wrong, no link opened wrongly, and nothing panicked.

### The bug

**In a narrow, short window, the buttons cover the envelope's answer.**

- Input: in a window of 540x640, open village 10 and address BRIDGE to E2.
- Right answer: the map, the envelope, Wait and Post it are in sight together. README.md promises
  that "in any window at least 640 pixels high that's under 560 or over 820 wide".
- What it did: Wait and Post it cover all of "Will arrive as RIDE" and the line about the rain, and
  the page scrolls. They also cover all of it at 500x640, and part of it at 500x650, 520x660 and
  550x680. Village 1 does the same at 559x640. The ticket's two sizes, 390x700 and 1280x720, are fine.

### For the owner to decide

README.md allows each of these, and each was seen.

- **Blanking a title withholds the link unasked,** though the ticket says that no edit does. Delete
  a finished village's title, and Copy link says that it needs one. Typing one brings a link back.
- **Scenery can be refused on bare grass, and Undo doesn't help.** Make a village from grass, with
  LANE and HOUSE in stock and a blueprint for HOUSE at C3. Finish it with a lane at C4, and again
  with a lane at B3. A pine on C4 is then refused because "your seal depends on it", though the
  finish on the map earns the same seal without C4. No finish is shorter, so only clearing the
  village frees that plot.
- **Windows under 640 high still lose the game.** At 1366x625, a received village with a title of
  40 Ws, 20 stamps and 8 blueprints has its answer, Wait and Post it below the screen. At 375x553
  the buttons cover village 1's answer. A small laptop or phone can leave about that much room.
- **Only the latest unreadable save is kept.** A second replaced the first, which held the seal. The
  owner has accepted this, but the same save now holds up to 30 made and received villages.
- **Two tabs that save at the same instant lose a move without a word.** Of 40 Waits, pressed in
  pairs by a script, 25 were kept. One person is unlikely to manage it.

### What was tried

All of it was on the built site in Chromium, and none on a real phone or with a screen reader.

- 30 random villages, in links written outside the page, were each played to gold. Their 2,484
  previews (route, word or refusal), and the tiles after each letter, matched a separate model of
  the rules. Many were nearly all lanes, so that routes tie.
- Titles with a byte order mark, a NUL, half a surrogate pair, a right-to-left override, 40 family
  emoji, 41 characters, and Japanese typed through an input method.
- Answering no to a shower's change, double clicks and taps that land on "Change it", Enter held on
  a plot and on Undo, and keys pressed behind a dialog.
- Two tabs decorating, one editing while the other is being asked, and one deleting the other's
  village. Storage that's full or blocked. A link opened on an unreadable save, with 30 kept, and
  before Back and Forward. A lasting notice among seven short ones.
- About 40 sizes of window, 800 letters in the open country, and 30 full postcards. Nothing was slow.
- A save edited to keep a made village under the id "first_post" shows that village as village 1.
  No play can make one, but README.md called it proved that no save can change the old scenery.

## 2027-01-09, second review, at 32db1db

One bug, in opening links. No edit, preview or link's text was wrong, and nothing panicked. The code
hasn't changed since the review above, so its findings still stand.

### The bug

**Open several links at once, and some of their villages are lost without a word.**

- Input: three good links, to "Last orders" under the titles One, Two and Three. Open them in three
  tabs at once, as "Open all" on a folder of bookmarks would. Here a script had Chromium open the
  tabs, with no pause between them, in a browser that had a save and no kept villages.
- Right answer: Villages lists all three, or a notice says which link wasn't opened. README.md says
  that "opening a link adds its village, or resumes it", and that receiving one never changes another.
- What it did: in one try, Villages listed only Two, even after a reload. All three tabs showed Two,
  none had a notice, and each had taken its link off the address and out of its history. The player
  has to notice what's missing, and find those links again.
- How often: two links lost a village in 7 tries of 10, three in 14 of 16, and five in all 10. With
  0.3 seconds between the tabs, none was lost in 20 tries.
- README.md admits that two tabs "can still lose a move", and the review above thought that one
  person was unlikely to manage it. Here one action does it, and what's lost is a village.

### For the owner to decide

README.md allows each of these, and each was seen.

- **Windows from 560 to 820 wide lose the game, even when they're tall.** That's half of a laptop's
  screen, or an upright tablet. On a new player's first screen, "Will arrive as RIDGE" is out of
  sight at 800x900 and 683x657, and at 820x700 so are Wait and Post it. At 768x954 the buttons cover
  the line about the rain. At 800x900 the stamps also have a needless vertical scroll bar.
- **A village with exactly five stamps squeezes its brief.** The fifth takes a row of its own. At
  1366x657, a received village's brief is cut off after "The builder makes", so a newcomer has to
  scroll a box 65 pixels high to read about rain and waiting. At 1280x720 a title of 40 Ws cuts off
  its last line. With 4, 6, 8 or 20 stamps, all of that text shows at both sizes.
- **Delete's question doesn't wrap a long word.** With a title of 40 Ws, at 390x700 or 667x375, about
  half of the title is cut off and the dialog scrolls sideways. Its buttons stay in sight.

### What was tried

All of it was on the built site in Chromium, and none on a real phone or with a screen reader.

- 4,173 random steps of editing and playing, in 34 copied villages, by mouse at 1280x720 and by touch
  at 390x700 and 667x375. A separate model agreed on when an edit asks, is refused or only decorates,
  and on the save, the tiles and the clouds after each step. So did 1,053 previews and 42 links.
- A link that arrives during a walk, or while Start over, an edit or Delete is asking. Links with a
  query, escaped dots, broken escapes or a stray last character. A clipboard that refuses.
- A tab that was frozen, one that came back by Back, and one still running the release from before
  the workshop. That one said that it couldn't save, and left the made village alone.
- Finishes in 30 and in 31 letters, with over 1,000 waits before most. 30 villages that are all lanes,
  with 29 letters each, whose postcards took 2 seconds with the processor slowed four times.
- Double clicks on Copy, Edit and a blueprint's Remove, and Enter held on Copy, Remove, Delete and
  Play it again. Typing at the start of a full title.
- Received villages with 1 to 20 stamps in 20 kinds of window, larger default fonts, dark mode and
  forced colours.
