# One Cut Halves Both

However lopsided a town's cats and dogs are, one straight line halves both. This page finds that line with a turning blade, and keeps cutting until the map is a stained-glass window of equal shares.

- **Drag a dot,** and the cuts follow. The tools add and erase dots, and there are scenes to start from.
- **Cut again** halves every piece, up to 32 shards. **Apart** and **Lined up** show what each one holds.
- **Drag along the chart** to turn the blade yourself, and see why half a turn is always enough.
- **Knife** hides the page's answer, so you can hunt for a fair line, keep it, and build a window of your own.
- **Snap to grid** puts the town on squared paper, so you can copy it and check a cut with a ruler.
- **Back** in the browser returns to a map that Clear, a scene or a surprise replaced.
- **Share** copies a link to your map, and **Help** lists the keys.

It's written in Stet, whose pages are experimental. It has only been tried in Chromium. It needs Node 22.15 or later to run, and Chromium for some tests.

    stet run --watch    # serves it at http://127.0.0.1:8080
    stet prove
    stet test           # add --scripts to check the pixels too
    stet release        # writes the site to site/dist

## The rules, and what's proved

These are proved for any dots with whole coordinates from -500 to 500, even if they share a line or a spot, or there are none, and for any kept cuts, fair or not. Whether a dot is on a line is decided exactly. A round is one cut through every piece, and a tint is the named color of a shard.

1. **A cut is always found,** in every piece of every round. That's the ham sandwich theorem for dots in a plane, and `theorem.stet` has the argument.
2. **Each cut is a straight line that leaves at most half of either kind strictly on each side.**
3. **The two shares of each kind differ by at most one.** Only dots on the line are dealt out, and every other dot stays on its own side.
4. **Each round divides the shards of the round before,** so 2 and 3 hold for every cut in the window. A shard's dots are within its edges, and any two shards have a cut between them.
5. **No dot is lost or doubled** between the shards, or in the list of dots to draw.
6. **Odd dots never pile up.** After any round, any two shards are within one of each other in cats, in dogs and in total. No shard is empty, as long as the map has as many dots as shards.
7. **A dot on a line is assigned to one shard.** The list of dots to draw gives it that shard's tint, which no other shard has, and a marker (a white-rimmed drop) for each of the shard's edges that it's exactly on.
8. **A line that you draw is fair exactly when it leaves at most half of either kind strictly on each side.** If a side has too many, the number given is the fewest that it would have to lose.
9. **A cut that you keep is used exactly while it's fair** for the dots in its piece. It's then the very line that you drew. An odd cat goes to its left, and an odd dog to its right.
10. **A kept cut stays with the same round and the same tint of piece,** however the dots and the earlier cuts change.

These are proved for every map, however it was edited or loaded:

11. **Dots stay on the map and at least 25 units apart,** with at most 128 of a kind.
12. **Adding, moving or removing a dot changes no other dot and no kept cut.** Keeping or forgetting a cut changes no dot and no other kept cut.
13. **A kept cut's part of a link reads back as the same cut,** for the same piece. The rest of a link, including its dots, is only tested.
14. **A snap puts every dot on a crossing of its own,** even on a full map. The dots keep their kinds and their order, none is lost, and no kept cut moves. A dot that's already on a crossing stays there.
15. **A snap gives each dot its nearest crossing on the map,** or of equally near ones, the one nearest the center. A dot misses a crossing only if another dot that was at least as near gets it. That sets no limit on how far a dot in a crowd goes. Other ties are only tested.

This is proved for any shards:

16. **The slides that are worked out for Apart leave any two dots of different shards at least 25 units apart,** before the picture is scaled. Dots of one shard share a slide, so they keep the spacing of 11. Each cut's halves are pushed apart until a check of every pair passes, and the proof is that no later push spoils that. That the pushing ends, and that the page scales and draws the slides truly, are only tested.

The proofs end at the map, the list of shards, the list of dots to draw and those slides. **Nothing else about the picture is proved,** such as which way a drop points, what color a tint is, or whether a dot can be seen. While the knife is out, 5 and 7 also rely on unproved code, which joins up the shards whose cut is hidden. All of this is only tested:

- **That the page draws those lists truly.** A judge (`picture/judge.tests`) works out which pane has each dot from the shapes and the drops alone, so it also checks which way a drop points. Page tests read the picture back for it, and check the shares, the blades, the captions and the note on thin shards. They cover every scene, round and layout, a full map, a map that's being edited, and random use. Without a page, it also judges thousands of generated maps.
- **That Apart has room.** The judge measures that no two faces are too close for their scale, and that shards only slide, with their dots, and don't meet or leave the picture. The scenes' least scale is checked in every round, and with generated kept cuts.
- **That it can be seen.** `test/pixels.mjs` reads screenshots of every scene, and `test/throngs.mjs` of three packed maps, in each round and layout. They look for every face, the point of every white-rimmed drop, and the color of every loose shard that its dots don't cover. In Whole, each shard has to show some glass or be named in the note, there and in twelve more packed maps. They don't ask whether two tints are easy to tell apart. Other maps aren't promised to pass, since in a crowd one arrowhead can cross another.
- **That the knife uses those rules truly:** what it hides, where its ends go, what the card and the note say, and which piece a cut is kept for. Random steps with the keys are checked against a model that knows a cut by its round and tint. `test/phone.mjs` uses a real finger, and looks for the gold.
- **That the page uses the snap truly:** that one Undo brings back the map, when the button is disabled, and when the grid shows. The page tests that judge a whole picture check its grid too. `test/grid.mjs` looks for each line in a screenshot, and looks at a full map that's been snapped.
- That the knife's verdict fits a phone's screen with the map, with a mouse's buttons and a touch screen's taller ones.
- That nothing runs off the side of the screen. `test/widths.mjs` measures every control and count at 16 widths from 320 to 1,366 pixels, with a mouse and a finger.
- **That an edit is carried out.** The claims would allow a town that refused every new dot, or put it far from its spot.
- What "on the map" and "apart" mean. They're two formulas in `town.stet` that the code and the claims share, so tests measure them again.
- That cutting again moves no earlier cut, and that the page offers just the rounds that are allowed.
- The faint drops, which drops show while a blade turns, the blade's motion, the card's counts, the chart and the line-up, whose captions are measured on screens from 320 to 1,400 pixels wide.
- That a tap with Erase removes one dot at most. Generated slips of a mouse and a finger are tried on a packed map.
- That no key changes a dot on loose shards. Each is tried in each layout, held down, and with Shift.
- Dragging, painting, Undo and the keys.
- That a link which the page wrote opens with all its dots and kept cuts, and is called damaged if it's cut short anywhere after `map=`.
- That a link's warning counts just the dots that were moved.
- That Back brings back a replaced map. A claim in `app.stet` only stops other code from calling `replace_town`. Random steps are checked against what was seen at each.
- That a cut is eased toward the angle with the most room. It's proved to still halve both.

## The knife and kept cuts

- **Knife** shows the window in Whole, without the page's own cuts of the last round, or their drops, search and chart. It cuts the piece that the blade's card follows, and the others dim. It stays out through Keep, Undo, Cut again, Mend, a scene or a surprise. Another tool or layout puts it away, and so do Clear and Back, which choose a tool. R does nothing while it's out.
- **A try** is a line through two ends, and either can be dragged again. Ends have whole coordinates from -500 to 500, so they can lie on the frame. One snaps to a dot of the piece from as far as Move picks a dot up. Equal ends make no line, so a click away from the ends takes a try away. Escape cancels a drag. A try changes no dot or address. It goes when it's kept, when the knife is put away, and when the piece changes, to another or in its dots or edges.
- **A line is fair** if it leaves at most half of either kind strictly on each side. Otherwise the card says how many are too many, and names the side by its tint and its direction. "Show me" puts the knife away, and plays the search in each piece whose cut is the page's.
- **"Keep this cut"** makes a fair line that piece's cut, exactly as drawn. Looking from the first end to the second, the left half keeps the piece's tint and gets a spare cat, and the right gets a spare dog. It has gold lead, which is a gold rim on a loose shard, and no search or chart. "Forget my cut" returns the piece to the page.
- **A kept cut belongs to a round and a piece's tint,** and never moves. While it isn't fair for that piece's dots, it's set aside and the page's cut stands in. A round that's mended, or no longer allowed, remembers its kept cuts. A cut that's set aside can be forgotten too. A note counts those that are used and those that are set aside, in the rounds shown.
- **Kept cuts are part of the map.** Keeping or forgetting one is a step for Undo, and none in the browser's history. Clear, a scene and a surprise drop them. A link has them all, after its dogs and a second hyphen, and is damaged if they can't be read. A map with none has no second hyphen.
- **With the knife out, the keys on the map change no dot.** K picks it up. The arrows move an end, from the middle of the piece if there's no line yet, and far enough to get clear of a dot that it's on. N and P put it on the next or previous dot of the piece from left to right, Space changes ends, and Enter keeps the cut.
- **On a phone,** up to 480 pixels wide, the verdict and "Keep this cut" come straight after the tools while the knife is out, with the rest of their card below them and no heading. They fit on a screen of 390 by 660 with the whole map, which doesn't move when the verdict changes.

## The grid

- **Its lines are 40 units apart,** and two pass through the map's center.
- **"Snap to grid" moves each dot to the nearest crossing that it can have.** Of those that are equally near, it takes the one nearest the center, then the higher, then the one to the left. A dot that's on a crossing stays there. The button is disabled when it would move nothing.
- **Dots still keep apart and on the map.** So no two share a crossing, and none takes one that's more than 425 units from the center. The dot and the free crossing that are nearest each other are paired first, and of two dots that are equally near, the earlier in the link goes first. In a tight crowd, a dot that loses its crossing may have to go a long way.
- **A snap is an edit like a drag:** one step for Undo, and none in the browser's history. It plays no search, and ends one that's playing or a blade's turn by hand. The tool, the layout, the number of shards, the kept cuts and the dots' order in the link stay as they were. Kept cuts are judged as after any edit.
- **Whole shows the grid exactly while there are dots and all are on crossings,** however they got there. It's faint lines on the glass, under the lead and the dots, and the two through the center are a little stronger. It takes the place of the glass's slanting streets. Apart and Lined up have none, even while a blade holds their window closed.
- Dragging, painting, the keys and the knife's ends don't snap to it.

## What the brief left open

- A dot on a line sits in a drop of its shard's color, which points to that shard. The drop has a white rim if the dot is exactly on the line, and a faint one if it only grazes it. A white-rimmed drop also has an arrowhead, which is drawn over its neighbors' faces. A faint drop has none, so a neighbor can hide its point.
- Drops and arrowheads are hidden during a search, and in the line-up. A blade that's turned by hand hides only those of its own piece, until it's back on its cut. Under the knife, a drop from an earlier round has its piece's tint, even during a try.
- Shards are named by 32 tints, and have no numbers. Some tints are close, such as fern and moss, though not the two halves of a cut.
- A spare cat and a spare dog go to opposite sides.
- If several cuts would do, the blade takes the first that it meets. So a cut can jump when a dot is dragged.
- The blade on the screen retraces the search's real tries, leaving out all but the first few swings back. It doesn't start by itself for someone who has asked for less motion.
- A map holds up to 128 of each kind, and is cut again only if every shard would get a dot.
- If a piece's dots all lie along its edge, one half can be a hairline with no area. The glass is never widened, so it shows its color only once the shards are apart or lined up. Try "One street".
- In Whole, a note under the summary counts the shards that are too thin to show, and names each by its tint, with a swatch. The map is 1,000 units wide, and a shard's width is that of the largest circle in it.
  - A shard counts if it's less than 3 units wider than the lead. That's under 9 units up to 8 shards, 7.5 at 16, and 6.5 at 32. So one with no area always counts.
  - One that's under 40 units wide, as a drop is, also counts if faces and drops cover it. That's judged by circles round them, so a few specks of it may still show.
  - The note follows edits, and never moves the map. It's about the cuts, wherever a blade has been turned to, though not those that the knife hides. It's absent in the other layouts, except while a blade that's turned by hand holds the window closed.
- In Apart, no two dots are closer than 25 units times the scale that they're drawn at. Each shard slides without turning, and takes its dots along. Shards don't overlap, and stay inside the picture. Shards and faces are drawn at 84% of their size in Whole, or smaller together if they need the room, though in the six scenes at no less than three quarters.
- In the line-up each shard is scaled to fit its card, which gives its tint's name and its real share of the map. No caption's type is under 10 pixels, so on a small screen the cards grow, and scroll up and down in the window's place. A finger then gathers them by a tap, and not by a swipe.
- From 320 pixels wide up, the page never scrolls sideways, or cuts off a control or a count. Under 360, the scenes are in two columns.
- The chart shows the search's half turn, moved along if the cut was eased past one of its ends.
- The map is kept in the address and nowhere else. A finished edit is written at once, or within 300 ms if it closely follows another.
- A damaged link gets a warning and the usual town, and stays in the address until the first edit, or Share. Every link that the page writes ends with its rounds, so one that has a map and no rounds, or empty rounds, counts as damaged. **A link that's written by hand needs its rounds too,** as in `?map=dwdw-&rounds=1`. Rounds such as 99 or x give one cut.
- A link's dots that are too close or off the map are put as near as there's room, in the link's order. A warning counts those that aren't where the link puts them. It comes and goes like the one about a damaged link, and the address is left alone in the same way. A damaged link gets only its own warning, and a link that the page wrote gets none.
- Clear, a scene and Surprise me are each one step in the browser's history, unless they leave the map as it was. The earlier step keeps its last edit and its number of shards. Edits, Cut again, Mend, Undo, Redo and Share add no step. Chromium keeps only 50 steps. After some 50 changes of address in ten seconds, Stet's router also skips a map that's replaced within half a second.
- An address that Back or Forward reaches shows what it would if opened afresh: in Whole, with the Move tool, and with a warning only if it's damaged or its dots were moved. If they outrun an edit's 300 ms, only Undo has that edit.
- A press with Erase removes the nearest dot in reach, if there is one, and nothing more until the pointer has been over 10 screen pixels from where it was pressed. From then on it's a drag, which removes the nearest dot in reach each time that it moves. Either is one step for Undo.
- While the shards are drawn apart or lined up, the arrows, C, D, Delete and Backspace change no dot. In a line-up that scrolls, Up and Down scroll the cards by 40 pixels and leave them lined up, even at either end. Otherwise those keys only gather the shards, as a click does, and one that's held down changes nothing until it's pressed again.
- The keys move a dot by 8 units, or 50 with Shift, and have no finer step.
- Undo covers the last 200 changes to the dots and the kept cuts, and Mend takes back rounds. A drag or a held key is one change. So is a Clear, a scene, a surprise, or a Back or Forward that changes the map.

## The code

| In site/src | |
|-|-|
| rules/ | The search and the sharing out, with the claims. Start at `plane`, then `blade`, `search`, `line`, `shard` and `mosaic` |
| map/ | Placing dots and the knife's ends, the grid, the scenes and links |
| picture/ | Shapes, colors, which shards are too thin to show, the blade's motion, the drift apart and the line-up |
| state/ | The vars, and what changes them |
| views/ | The markup. Its styles are in site/styles |

It uses Stet's look, icons, dialog, toasts, shortcuts and undo. These parts were left out:

- extra/zoomable and extra/gestures turn a drag into a pan, and here a drag moves or paints dots.
- widgets/tabs switches between panels, but the three layouts are one picture that rearranges itself.
- extra/data_table has nothing to show, since the line-up compares the shards as a picture.
- widgets/tooltips isn't needed, since the tools have their names on them.
