# One Cut Halves Both

However lopsided a town's cats and dogs are, one straight line halves both. This page shows that to a math club. You put cats and dogs on a round map, and it finds the line with a turning blade. It can then keep cutting, until the map is a stained-glass window of up to 32 equal shares.

## Running it

The page is written in Stet. It needs Node 22.15 or later to run, and Chromium for some of its tests.

    stet run --watch    # serves it at http://127.0.0.1:8080
    stet prove          # proves the claims
    stet test           # runs the tests; add --scripts to check the pixels too
    stet release        # writes the site to site/dist

## An example

1. With the page running, open <http://127.0.0.1:8080/?map=5kb4b4b4gob4m8b4-5kgob4gogogom8go&rounds=1>. It has a row of four cats above a row of four dogs. When the blade comes to rest, the page says "2 shards, each with 2 cats and 2 dogs".
2. Press **Cut again**. When the blades rest, it says "4 shards, each with 1 cat and 1 dog". Press **Lined up** to see each shard on a card, and then **Mend** to go back to two.
3. Now find a cut yourself. Press the K key to pick up the knife, and the Right arrow to lay a level line. The page says "Not fair: 2 cats too many in ruby, above the line, and 2 dogs too many in sapphire, below the line."
4. Press Left and then Down, which stands the line upright. It says "That's fair. It halves both." Press Enter to keep your cut, which turns gold, and it says "1 of 1 cuts is yours."

To use a town of your own, press **Clear**, and click on the map with **Cats** and **Dogs**. Drag a dot with **Move**, and the cuts follow it. Drag along the chart to turn the blade yourself, and see why half a turn is always enough. **Snap to grid** puts the town on squared paper, so that you can check a cut with a ruler. **Share** copies a link to your map, and **Help** lists the keys.

## The words used here

- A **dot** is one cat or dog, and its **face** is the little drawing of it. Places are measured in **units** from the map's center, and the whole picture is 1,000 units wide.
- A **piece** is a part of the map that gets cut in two. A **round** is one cut through every piece, and the **shards** are the halves that the last round leaves. Together they make the **window**.
- A shard is drawn as colored glass, and is named by its **tint**, which is one of 32 such as ruby. The **lead** is the dark strip round it, as in stained glass. A **hairline** is a shard with no area.
- The three **layouts** are Whole, Apart and Lined up. In the last two, the shards are **loose**.
- A **drop** is the teardrop behind a dot that's on a cut. It points to the shard that gets the dot.
- A **try** is a line that you draw with the knife. If you keep it, it's a **kept cut**, and any other cut is the page's.
- The **summary** is the sentence that says what the shards hold. The **blade's card**, below it, follows one piece, and its **verdict** says whether that piece is halved.
- A **scene** is one of six ready-made maps, and a **surprise** is a random one.

## What's proved

In short, it's proved that the page's rules always find a cut that halves both kinds, share the dots out evenly, and lose none. That the page draws those answers truly, and that its controls work, is only tested.

The first ten are proved for any dots with whole coordinates from -500 to 500, even if they share a line or a place, or there are none, and for any kept cuts, fair or not. Whether a dot is on a line is decided exactly.

1. **A cut is always found,** in every piece of every round. That's the ham sandwich theorem for dots in a plane, and `rules/theorem.stet` has the argument.
2. **Each cut is a straight line that leaves at most half of either kind strictly on each side.**
3. **The two shares of each kind differ by at most one.** Only dots on the line are dealt out, and every other dot stays on its own side. A spare cat and a spare dog go to opposite sides.
4. **Each round divides the shards of the round before,** so rules 2 and 3 hold for every cut in the window. A shard's dots are within its edges, and any two shards have a cut between them.
5. **No dot is lost or doubled** between the shards, or in the list of dots to draw.
6. **Odd dots never pile up.** After any round, any two shards are within one of each other in cats, in dogs and in total. No shard is empty, as long as the map has as many dots as shards.
7. **A dot on a line is assigned to one shard.** The list of dots to draw gives it that shard's tint, which no other shard has, and a white-rimmed drop for each of the shard's edges that it's exactly on.
8. **A line that you draw is fair exactly when it leaves at most half of either kind strictly on each side.** If a side has too many, the number given is the fewest that it would have to lose.
9. **A kept cut is used exactly while it's fair** for the dots in its piece, and is then the very line that you drew. Looking from its first end to its second, a spare cat goes to the left, and a spare dog to the right.
10. **A kept cut stays with the same round and the same tint of piece,** however the dots and the earlier cuts change.

These are proved for every map, however it was edited or loaded:

11. **Dots stay on the map and at least 25 units apart,** with at most 128 of a kind. The map reaches 425 units from its center.
12. **Adding, moving or removing a dot changes no other dot and no kept cut.** Keeping or forgetting a cut changes no dot and no other kept cut.
13. **A kept cut's part of a link reads back as the same cut,** for the same piece.
14. **A snap puts every dot on a crossing of its own,** even on a full map. The dots keep their kinds and their order, none is lost, and no kept cut moves. A dot that's already on a crossing stays there.
15. **A snap gives each dot its nearest crossing on the map,** or of equally near ones, the one nearest the center. A dot misses a crossing only if another dot that was at least as near gets it.

This is proved for any shards:

16. **The slides that are worked out for Apart leave any two dots of different shards at least 25 units apart,** before the picture is scaled. Dots of one shard share a slide, so they keep the spacing of rule 11.

## What's only tested

The proofs end at the map, the list of shards, the list of dots to draw and those slides. **Nothing else about the picture is proved,** such as which way a drop points, what color a tint is, or whether a dot can be seen.

- **The picture.** A judge (`picture/judge.tests`) works out which shard has each dot from the shapes and the drops alone, and measures the room in Apart. It looks at thousands of generated maps. Page tests give it every scene, round and layout, a full map, a map that's being edited, and random use, and check the blades, the captions, the grid and the note on thin shards too.
- **That it can be seen.** The scripts in test/ read screenshots of every scene and some packed maps, in each round and layout. They look for every face, the point of every white-rimmed drop, and each shard's color, unless dots cover it or the note names it. Others look for the grid and the gold, use a real finger, and measure every control and count at 16 widths from 320 to 1,366 pixels.
- **Editing.** The claims would allow a town that refused every new dot or put it far away, so tests check that an edit is carried out. They measure "on the map" and "apart" again, since the code and the claims share those two formulas. Dragging, painting, erasing, the keys and Undo are only tested.
- **Cutting.** Tests check that cutting again moves no earlier cut, and that just the allowed rounds are offered. A cut is eased toward the angle with the most room, which is tested, though it's proved to still halve both. The blade's motion, its card and its chart are only tested.
- **The knife.** While it's out, rules 5 and 7 rely on unproved code that joins up the shards whose cut is hidden. Tests check what it hides, where its ends go, what the card says and which piece a cut is kept for, partly against a model.
- **The grid and Apart.** Tests check the ties that rule 15 leaves open, and how the page uses a snap. They also check that the search for Apart's slides ends, and that the page scales and draws the slides truly.
- **Links and Back.** Apart from rule 13, these are only tested. Tests check that a link which the page wrote opens whole, and counts as damaged if it's cut short anywhere after `map=`. They take random steps through the history too. A claim in `app.stet` just stops other code from replacing the map.

## Known limits

- Stet's pages are experimental, and this one has only been tried in Chromium.
- A quick sweep with Erase skips dots between its steps.
- The keys have no step finer than 8 units.
- A light high-contrast theme hides the chosen tool, the card's bars and the line-up's captions.
- A phone held sideways has the knife's verdict out of sight.
- On a phone, a swipe that begins on the picture ends Apart.
- Many hairlines side by side are hard to tell apart on a small screen, even in Apart.
- Some tints are close, such as fern and moss, though not the two halves of a cut. No test asks whether two are easy to tell apart.
- In a crowd, one drop's arrowhead can cross another, and a neighbor can hide a faint drop's point. So maps other than those tested may not pass the screenshot checks.
- In a tight crowd, a snap can send a dot a long way.
- Cut again writes over a damaged link, as an edit does.
- The number of shards outlives Clear.
- If Back or Forward comes before an edit has reached the address, only Undo has that edit.
- Chromium keeps only 50 steps of history. After some 50 changes of address in ten seconds, Stet's router also skips a map that's replaced within half a second.

## The detailed rules

These add to the proved rules above.

### Cuts and the blade

- A map is cut again only if every shard would get a dot. Mend takes back a round.
- If several cuts would do, the blade takes the first that it meets. So a cut can jump when a dot is dragged.
- The blade on the screen retraces its real search, leaving out all but the first few swings back. It doesn't start by itself for someone who has asked for less motion.
- The chart shows the search's half turn, moved along if the cut was eased past one of its ends.

### Editing

- Undo covers the last 200 changes to the dots and the kept cuts. A drag, a press with Erase or a held key is one change. So is a snap, keeping or forgetting a cut, a Clear, a scene, a surprise, or a Back or Forward that changes the map. Escape cancels a drag.
- A press with Erase removes the nearest dot in reach, if there is one, and nothing more until the pointer has been over 10 screen pixels from where it was pressed. From then on it removes the nearest dot in reach each time that it moves.
- The arrows move a dot by 8 units, or 50 with Shift.
- On loose shards, the arrows, C, D, Delete and Backspace change no dot. They gather the shards, as a click does, and one that's held down changes nothing until it's pressed again. In a line-up that scrolls, Up and Down instead scroll the cards by 40 pixels, and leave them lined up even at either end.

### Drops and thin shards

- A drop has its shard's tint. If the dot is exactly on the line, the drop has a white rim and an arrowhead, which is drawn over its neighbors' faces. If the dot only grazes the line, the drop has a faint rim and no arrowhead.
- Drops and arrowheads are hidden during a search, and in the line-up. A blade that's turned by hand hides only those of its own piece, until it's back on its cut.
- If a piece's dots all lie along its edge, one half can be a hairline, as in "One street". The glass is never widened, so a hairline shows its color only when it's loose.
- In Whole, a note under the summary counts the shards that are too thin to show, and names each by its tint, with a swatch. A shard's width is that of the largest circle in it.
  - A shard counts if it's less than 3 units wider than the lead. That's under 9 units up to 8 shards, 7.5 at 16, and 6.5 at 32.
  - One that's under 40 units wide, as a drop is, also counts if faces and drops cover it. That's judged by circles round them, so a few specks of it may still show.
  - The note follows edits, and never moves the map. It's about the cuts, wherever a blade has been turned to, though not those that the knife hides. The other layouts have it only while a blade that's turned by hand holds the window closed.

### Layouts and screens

- In Apart, each shard slides without turning, and takes its dots along. Shards don't overlap, and stay inside the picture. Shards, faces and the spacing of rule 16 are all drawn at 84% of their size in Whole, or smaller if they need the room, though in the six scenes at no less than three quarters.
- In the line-up, each shard is scaled to fit its card, which gives its tint's name and its real share of the map. No caption's type is under 10 pixels, so on a small screen the cards grow, and scroll up and down in the window's place. A finger then gathers them by a tap, and not by a swipe.
- From 320 pixels wide up, the page never scrolls sideways, or cuts off a control or a count. Under 360, the scenes are in two columns.
- Up to 480 pixels wide, the verdict and "Keep this cut" come straight after the tools while the knife is out, with the rest of their card below them and no heading. They fit on a screen of 390 by 660 with the whole map, which doesn't move when the verdict changes.

### The knife and kept cuts

- The knife shows the window in Whole, without the page's own cuts of the last round, or their drops, search and chart. A drop from an earlier round has its piece's tint, even during a try. The knife cuts the piece that the blade's card follows, and the others dim.
- K picks it up. It stays out through Keep, Undo, Cut again, Mend, a snap, a scene or a surprise. Another tool or layout puts it away, and so do Clear and Back, which choose a tool. "Show me" puts it away too, and plays the search in each piece whose cut is the page's.
- A try is a line through two ends, and either can be dragged again. Ends have whole coordinates from -500 to 500, so they can lie on the frame. One snaps to a dot of the piece from as far as Move picks a dot up. Equal ends make no line, so a click away from the ends takes a try away.
- A try changes no dot or address. It goes when it's kept, when the knife is put away, and when the piece changes, to another or in its dots or edges.
- If a try isn't fair, the card says how many dots are too many, and names the side by its tint and its direction.
- With the knife out, the keys on the map change no dot, and R plays no search. The arrows move an end, from the middle of the piece if there's no line yet, and far enough to get clear of a dot that it's on. N and P put it on the next or previous dot of the piece from left to right, Space changes ends, and Enter keeps the cut.
- "Keep this cut" makes a fair try that piece's cut, and its left half keeps the piece's tint. A kept cut has gold lead, which is a gold rim on a loose shard, and no search or chart.
- A kept cut never moves. While it isn't fair, it's set aside and the page's cut stands in. A note counts those that are used and those that are set aside, in the rounds shown. "Forget my cut" returns the piece to the page, whether its cut is used or set aside.
- Kept cuts are part of the map, so Clear, a scene and a surprise drop them. A round that's mended, or no longer allowed, remembers them.

### The grid

- Its lines are 40 units apart, and two pass through the map's center. Only "Snap to grid" snaps anything to it, and that button is disabled when it would move nothing.
- The dot and the free crossing that are nearest each other are paired first, and of two dots that are equally near, the earlier in the link goes first. Where rule 15 leaves a tie between crossings, the higher wins, and then the one to the left.
- A snap is an edit like a drag. It plays no search, and ends one that's playing or a blade's turn by hand.
- Whole shows the grid exactly while there are dots and all are on crossings, however they got there. It's faint lines on the glass, under the lead and the dots, and the two through the center are a little stronger. It takes the place of the glass's slanting streets. The other layouts have none, even while a blade holds their window closed.

### Links and the browser's history

- The map is kept in the address and nowhere else. A finished edit is written at once, or within 300 ms if it closely follows another.
- A link has the cats, a hyphen and the dogs. If there are kept cuts, a second hyphen and all of those follow. It ends with its rounds, as in `?map=dwdw-&rounds=1`, even if it's written by hand. Rounds such as 99 or x give one cut.
- A link is damaged if its dots or kept cuts can't be read, or its rounds are missing or empty. It gets a warning and the usual town.
- A link's dots that are too close or off the map are put as near as there's room, in the link's order, and a warning counts those that were moved. A damaged link gets only its own warning, and a link that the page wrote gets none.
- Either warning comes and goes with its address. That address is left alone until the map or its rounds change, or Share is pressed.
- Clear, a scene and a surprise are each one step in the browser's history, unless they leave the map as it was, and nothing else adds a step. So Back returns to the map that they replaced, with its last edit and its number of shards.
- An address that Back or Forward reaches shows what it would if opened afresh, in Whole and with the Move tool.

## The code

| Folder | What's there |
|-|-|
| site/src/rules | The search and the sharing out, with the claims. Start at `plane`, then `blade`, `search`, `line`, `shard` and `mosaic` |
| site/src/map | Placing dots and the knife's ends, the grid, the scenes and links |
| site/src/picture | Shapes, colors and wording, which shards are too thin to show, the blade's motion, the drift apart and the line-up |
| site/src/state | The vars, and what changes them. Input comes in by `hand`, `keyboard` and `commands`, `editor` has the map, `display` has the layout, and `shown` says what's drawn |
| site/src/views | The markup. Its styles are in site/styles |
| site/src/page_tests | The tests that open the page, in a file for each feature. `app.tests` has the example above, and other tests are beside the code that they test |
| site/src/page_tests/helpers | The `addresses` that they open, the `actions` that they take, their `readings` of the page, and the check for a `fair_picture` |
| test | Scripts that look at the built site in Chromium |

It uses Stet's look, icons, dialog, toasts, shortcuts and undo. These parts were left out:

- extra/zoomable and extra/gestures turn a drag into a pan, and here a drag moves or paints dots.
- widgets/tabs switches between panels, but the three layouts are one picture that rearranges itself.
- extra/data_table has nothing to show, since the line-up compares the shards as a picture.
- widgets/tooltips isn't needed, since the tools have their names on them.
