# Reviews

## 2027-01-09, at 61f9a58

One bug, in the Apart picture. I found no wrong cut, share or snap.

### Bug: in Apart, one dot can be drawn on top of another

**Input.** Open either link, and choose Apart. I used Chromium at 1280 by 900.

- 16 dots on the grid: `?map=9gdwdwf078f0dwdwbof0csdwakdw8cdw9gf078dw-f0f0csf0bodwf0dwg4dw8cf0&rounds=4`
- A map from "Surprise me", never edited or snapped: `?map=esmqcko0ad9deaidc6h2egk449eca1i2funx94ivd2ijg6hk948zgjnxksfudclxg4etchdnl7izf8is9ci5kt7ye79vktablifim4dafjfjh5jzcccnf7cvjhg3gkc1fmdfm9dz-ajekb7i19tgldccve8hlaiixd4gnb9fqdnh7d8euauh9b1f2e3dwbiei7xed8pap8yg06o7zcyhc7vf26vcb86bliiaciw999jcw7g84dadlcyb5acaw9tbp9mb0beabecf0be8pcgec997mb4dmdxfkaa8law7hbqf7ctbvb5c1dyd7afdq91bgdgc6a8g09oa2&rounds=5`

**The right answer.** Every face shows, as it does in Whole. SPEC.md says that the shards drift apart to display their contents, and that no dot is lost. README.md says that Apart shows what each shard holds. Someone who counts the cats there should find them all.

**What it did.** On the first map, the cat from (0, 40) and the dog from (40, 40) are drawn 8 units apart, near (-17, 72), where a face is about 20 wide. Only the cat's ears show. On the second, the dog from (-103, 42) covers all but a sliver of the cat from (-62, 114). Those are 83 units apart in Whole, and 5 in Apart. The project's own `facesShow` check calls both cats hidden. The counts in words stay right.

It's common at 32 shards. Two faces were under 10 units apart on 70 of 441 surprises, and on 49 of 365 that were snapped first. The six scenes pass that check when snapped, in every round.

### For the owner to decide

- **A snap can throw a dot a long way.** The nearest pairs go first, so the last dots of a crowd get what's left. In 15 surprises, the furthest move ran from 59 to 197 units, and in "Rival camps" it's 98. With 256 dots packed at the rim, one went 623. README.md names this. Moving several dots one crossing each would keep more of the town's shape.
- **A link's dots are moved without a warning** if they're off the map or too close. `?map=dwdwdwdw-dwdw&rounds=1` has three at (0, 0), and opens with two of them at (25, 0) and (7, 24). That could mislead a club that writes links from its squared paper.
- **A reload can lose the last edit,** if that came within 300 ms of another. I lost a snap that way, straight after Cut again. README.md names the wait.
- **A damaged link is overwritten by Cut again,** though README.md names only an edit or Share.
- **The number of shards outlives Clear, unseen.** Cut to 32 and press Clear, and the address says `rounds=1`. Paint a row of cats, and there are 16 shards.
- **"Apart shows them" can be too hopeful on a small screen.** Rows of snapped dots make many hairlines side by side. At 700 by 800, `shardsShow` can't find shard 6's color in Apart on `?map=78kk78ms8cjg8ckk9gjg9gkk9gicakicakh8akjgboiccsf0dwf0dwg4f0dw-f0csf0f0g4csh8akh8boic9gicboicakjgakjg9gjg8ckk8ckk78kk9glo64lo78lo8cms78&rounds=5`. At 1280 by 900 it can.
- **A phone held sideways still hides the knife's verdict.** At 660 by 390 it's 1,044 pixels below the top of the map. It fits on the seven upright screens that I tried, from 320 by 568 to 430 by 700.

### What I tried

All of it was on the built site in Chromium.

- The ticket's six cases, with a mouse and a finger. In case 3 I checked the summary and the grid.
- 509 generated maps of 1 to 256 dots: scattered, packed, on the rim, in rows, and halfway between crossings. I checked the snap and the knife's verdict against models of my own, recounted each shard from the picture, kept 187 cuts and cut on from them, and undid each snap.
- 1,318 random clicks, drags, keys, Backs and Forwards, with motion on and with keys pressed during drags. There was no error, and the address, the grid and the button agreed with the dots wherever I sampled them.
- The project's pixel checks on 161 more snapped maps, in each round and layout. Only Apart failed any.
- Damaged and odd links, a snap followed at once by a scene and Back, and shortcuts with Help open or the chart focused.
- A full map at 32 shards, which loads in 0.3 s, snaps in 0.1 s and takes about 60 ms for each step of a drag.
