# Reviews

## 2027-01-09, at 61f9a58

One bug, in the Apart picture. I found no wrong cut, share or snap.

### Bug: in Apart, one dot can be drawn on top of another

**Input.** Open either link, and choose Apart. I used Chromium at 1280 by 900.

- 16 dots on the grid: `?map=9gdwdwf078f0dwdwbof0csdwakdw8cdw9gf078dw-f0f0csf0bodwf0dwg4dw8cf0&rounds=4`
- A map from "Surprise me", never edited or snapped: `?map=esmqcko0ad9deaidc6h2egk449eca1i2funx94ivd2ijg6hk948zgjnxksfudclxg4etchdnl7izf8is9ci5kt7ye79vktablifim4dafjfjh5jzcccnf7cvjhg3gkc1fmdfm9dz-ajekb7i19tgldccve8hlaiixd4gnb9fqdnh7d8euauh9b1f2e3dwbiei7xed8pap8yg06o7zcyhc7vf26vcb86bliiaciw999jcw7g84dadlcyb5acaw9tbp9mb0beabecf0be8pcgec997mb4dmdxfkaa8law7hbqf7ctbvb5c1dyd7afdq91bgdgc6a8g09oa2&rounds=5`

**The right answer.** Every face shows, as it does in Whole. SPEC.md says that the shards drift apart to display their contents, and that no dot is lost. README.md says that Apart shows what each shard holds. Someone who counts the cats there should find them all.

**What it did.** On the first map, the cat from (0, 40) and the dog from (40, 40) are drawn 8 units apart, near (-17, 72), where a face is about 20 wide. Only the cat's ears show. On the second, the dog from (-103, 42) covers all but a sliver of the cat from (-62, 114). Those are 83 units apart in Whole, and 5 in Apart. The project's own `facesShow` check calls both cats hidden. The counts in words stay right.

It's common at 32 shards. Two faces were under 10 units apart on 70 of 441 surprises, and on 49 of 365 that were snapped first. The six scenes pass that check when snapped, in every round.

### For the owner to decide

- **A snap can throw a dot a long way.** The nearest pairs go first, so the last dots of a crowd get what's left. In 15 surprises, the furthest move ran from 59 to 197 units, and in "Rival camps" it's 98. With 256 dots packed at the rim, one went 623. README.md names this. Moving several dots one crossing each would keep more of the town's shape.
- **A link's dots are moved without a warning** if they're off the map or too close. `?map=dwdwdwdw-dwdw&rounds=1` has three at (0, 0), and opens with two of them at (25, 0) and (7, 24). That could mislead a club that writes links from its squared paper.
- **A reload can lose the last edit,** if that came within 300 ms of another. I lost a snap that way, straight after Cut again. README.md names the wait.
- **A damaged link is overwritten by Cut again,** though README.md names only an edit or Share.
- **The number of shards outlives Clear, unseen.** Cut to 32 and press Clear, and the address says `rounds=1`. Paint a row of cats, and there are 16 shards.
- **"Apart shows them" can be too hopeful on a small screen.** Rows of snapped dots make many hairlines side by side. At 700 by 800, `shardsShow` can't find shard 6's color in Apart on `?map=78kk78ms8cjg8ckk9gjg9gkk9gicakicakh8akjgboiccsf0dwf0dwg4f0dw-f0csf0f0g4csh8akh8boic9gicboicakjgakjg9gjg8ckk8ckk78kk9glo64lo78lo8cms78&rounds=5`. At 1280 by 900 it can.
- **A phone held sideways still hides the knife's verdict.** At 660 by 390 it's 1,044 pixels below the top of the map. It fits on the seven upright screens that I tried, from 320 by 568 to 430 by 700.

### What I tried

All of it was on the built site in Chromium.

- The ticket's six cases, with a mouse and a finger. In case 3 I checked the summary and the grid.
- 509 generated maps of 1 to 256 dots: scattered, packed, on the rim, in rows, and halfway between crossings. I checked the snap and the knife's verdict against models of my own, recounted each shard from the picture, kept 187 cuts and cut on from them, and undid each snap.
- 1,318 random clicks, drags, keys, Backs and Forwards, with motion on and with keys pressed during drags. There was no error, and the address, the grid and the button agreed with the dots wherever I sampled them.
- The project's pixel checks on 161 more snapped maps, in each round and layout. Only Apart failed any.
- Damaged and odd links, a snap followed at once by a scene and Back, and shortcuts with Help open or the chart focused.
- A full map at 32 shards, which loads in 0.3 s, snaps in 0.1 s and takes about 60 ms for each step of a drag.

## 2027-01-09, a second review, at 35bc391

I looked where the review above didn't, and found two new bugs, the second of them small. I found no wrong cut or share. The code hasn't changed since that review, so its bug is still open.

### Bug: one tap with Erase can remove several dots

**Input.** Open the page with no link on a touch screen of 390 by 844, and choose Erase. Tap the cat at (-118, -52), letting the finger slip 3 pixels to the right, one at a time. Chromium still counts that as a tap. I used its emulated touch, and no real phone.

**The right answer.** That cat goes and 79 dots stay, as they do after a tap that's perfectly still. The finger's point never left the cat's face.

**What it did.** Four cats went: that one, and those at (-145, -75), (-75, -74) and (-114, -96). A slip of 1 pixel took two dots, and trembling between two pixels took five. One Undo brings them back, if the loss is noticed before a reload.

The 3-pixel tap took more than one dot on 58 of the 80 dots in "Lopsided town", and on 73 of 80 in "Rival camps". A mouse does it too. At 1280 by 900, press 5 pixels right of the center of the cat at (-203, -22), and slip 1 more, which is still on its face. The cat at (-185, -40) goes as well. That click took two on 28 of the 80 dots in "Rival camps".

### Bug: the cards run off a screen that's 320 pixels wide

**Input.** Open the page with no link on a touch screen 320 wide, and cut it to 32 shards.

**The right answer.** The cards fit the screen, as the map and the tools do. README.md names 320 among the widths that the line-up is measured at.

**What it did.** The page is 344 wide and scrolls sideways, with the right ends of Mend and "Lined up" off the screen. It's 322 wide at 2 shards, 337 at 4, and 351 on "piece 16 of 16". It fits at 360, 375 and 390.

### For the owner to decide

- **The down arrow edits the map when it's meant to scroll the line-up.** At 1366 by 650, line up the usual town at 32 shards, and the page says "Scroll the cards to see all 32." Tab to the cards and press Down. They close up, and the cat at (-325, -29) moves to (-325, -21). Page Down does scroll them.
- **On a phone, scrolling the page ends Apart,** if the swipe begins on the picture. That picture stays at the top of the screen, and takes up nearly half of it.
- **A quick sweep with Erase skips dots that it crosses.** On TICKET.md's ROWS, a drag straight through all four cats, in steps of about 100 units that fell between them, erased none.
- **A light high-contrast theme hides some things.** With forced colors on, the chosen tool's button is blank, the blade's card has no bars, and the tints' names in the line-up are almost white on white.

### What I tried

All of it was on the released site in Chromium.

- 847 random steps against my own model of Undo, Redo and the browser's history. They had 71 cuts kept by the keys, 125 Backs and Forwards, and 55 reloads. All agreed, and each reload drew the same panes, drops and gold.
- The chart, every 4 degrees, for 63 pieces of nine maps, including no dots, one dot and only one kind. The counts matched the panes, the verdict matched the counts, and half a turn swapped the sides.
- 600 line-ups, from 320 to 1,373 pixels wide, including a full map and 127 cats with one dog. Every card held its captions, and the faces that they counted.
- Each arrow key on every dot of three scenes, and shortcuts after the focused button is disabled.
- Two fingers, a canceled touch, drags that end off the map, and a kept cut that misses the glass of an empty map.
- The limits of 128 dots of a kind and 200 Undos, and what Share copies straight after an edit.
