# Reviews

## 2027-01-09, at a76fe7e

One bug, in the layout. No preview was wrong, no link opened wrongly, and nothing panicked.

### The bug

**In a narrow, short window, the buttons cover the envelope's answer.**

- Input: in a window of 540x640, open village 10 and address BRIDGE to E2.
- Right answer: the map, the envelope, Wait and Post it are in sight together. README.md promises
  that "in any window at least 640 pixels high that's under 560 or over 820 wide".
- What it did: Wait and Post it cover all of "Will arrive as RIDE" and the line about the rain, and
  the page scrolls. They also cover all of it at 500x640, and part of it at 500x650, 520x660 and
  550x680. Village 1 does the same at 559x640. The ticket's two sizes, 390x700 and 1280x720, are fine.

### For the owner to decide

README.md allows each of these, and each was seen.

- **Blanking a title withholds the link unasked,** though the ticket says that no edit does. Delete
  a finished village's title, and Copy link says that it needs one. Typing one brings a link back.
- **Scenery can be refused on bare grass, and Undo doesn't help.** Make a village from grass, with
  LANE and HOUSE in stock and a blueprint for HOUSE at C3. Finish it with a lane at C4, and again
  with a lane at B3. A pine on C4 is then refused because "your seal depends on it", though the
  finish on the map earns the same seal without C4. No finish is shorter, so only clearing the
  village frees that plot.
- **Windows under 640 high still lose the game.** At 1366x625, a received village with a title of
  40 Ws, 20 stamps and 8 blueprints has its answer, Wait and Post it below the screen. At 375x553
  the buttons cover village 1's answer. A small laptop or phone can leave about that much room.
- **Only the latest unreadable save is kept.** A second replaced the first, which held the seal. The
  owner has accepted this, but the same save now holds up to 30 made and received villages.
- **Two tabs that save at the same instant lose a move without a word.** Of 40 Waits, pressed in
  pairs by a script, 25 were kept. One person is unlikely to manage it.

### What was tried

All of it was on the built site in Chromium, and none on a real phone or with a screen reader.

- 30 random villages, in links written outside the page, were each played to gold. Their 2,484
  previews (route, word or refusal), and the tiles after each letter, matched a separate model of
  the rules. Many were nearly all lanes, so that routes tie.
- Titles with a byte order mark, a NUL, half a surrogate pair, a right-to-left override, 40 family
  emoji, 41 characters, and Japanese typed through an input method.
- Answering no to a shower's change, double clicks and taps that land on "Change it", Enter held on
  a plot and on Undo, and keys pressed behind a dialog.
- Two tabs decorating, one editing while the other is being asked, and one deleting the other's
  village. Storage that's full or blocked. A link opened on an unreadable save, with 30 kept, and
  before Back and Forward. A lasting notice among seven short ones.
- About 40 sizes of window, 800 letters in the open country, and 30 full postcards. Nothing was slow.
- A save edited to keep a made village under the id "first_post" shows that village as village 1.
  No play can make one, but README.md called it proved that no save can change the old scenery.
