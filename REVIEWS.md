# Reviews

## 2027-01-08, at afbeb47 (a second look at the same code)

**Two bugs were found.** The first loses play, but needs rare conditions. The second costs a move.

### Bugs, worst first

1. **After one failed save and a move in another tab, a tab stops saving, and its later wins are lost.**
   - *Input:* In a new browser, fill the site's storage, and fill Amber at Town Gate. Dismiss "Your changes couldn't be saved on this device", and free the storage. Open a second tab, fill Blue there, and close it. Win Town Gate in the first tab, and reload. In a page test, `set_storage_full` does the filling and freeing.
   - *Right answer:* The star is still there, since there was room, and README.md says that the browser saves each well's best stars. Or else the first tab shows the newer game and says that its move wasn't done, as "Two tabs" promises.
   - *What it did:* The first tab went on with its own game, and showed the win and its star with no notice. It saved none of it, even 70 s later. The reload gave 1 move and no star. Play at another well is lost too. If the notice isn't dismissed, it stays up, and the win is still lost. Without the second tab's move, saving resumes and the star is kept.
2. **A jar that's taken to a camel's hindquarters goes to the camel behind it.**
   - *Input:* At Lone Palm, with its first jars, play +A AB +A AB +A AB −B AB +A AB +A AB −B +A AB +A AB, in the ticket's notation. Blue has 8 liters, which is Zahra's ration. Press Blue, and then Zahra's rump, just right of her name. At 1280 by 800 that's the point (579, 343). Dragging Blue there does the same.
   - *Right answer:* "Zahra drank exactly 8 liters." README.md says to press where the jar should go, and only Zahra is drawn there.
   - *What it did:* "Idris spits. Blue has 8 liters, and the ration is 5." That costs a move, which can cost a star, and there's no undo. About 7% of Zahra's picture serves Idris: her rump, a hind leg and her tail. A tap there on a screen 360 wide goes to Idris too.

### Tried

On the built site, in Chromium, with nothing else wrong except as listed below:

- Par and stars. On 258 new deals, over all eight wells, the guide's moves were replayed at par, one over, half as many again, and one over that. They earned 3, 2, 2 and 1 stars.
- Hints from 777 positions at the wells with three and four jars, after up to 250 random moves, often with some jars left unused. Each led to a win, and no press took over 0.2 s.
- Games that were saved by an early build (7f26274) at all eight wells, won and unfinished, open the same today. A second rollback doesn't overwrite the text that the first one kept.
- Going Back to the page, with and without the browser's cache of it, a frozen tab, and storage that's blocked.
- Caps Lock, Ctrl, Alt, other keyboard layouts, sizes typed into the slate's lists, and the focus after a wipe or a win.
- Two fingers, long presses, turning the screen during a drag, a dark system theme, high contrast and large text.
- More than five clues, for which README.md promises nothing. Of 546 random games at the Well of Stars, one had six, and it still fit at 360 by 740.

Touch, keyboard layouts and high contrast were emulated. No real phone, screen reader or other browser was tried.

### For the owner to decide

1. **In high contrast (forced colors), a struck size has no stroke.** It's only thinner than an open size, while a penciled one keeps its line. So after "You struck out 9 for Blue.", 9 looks less ruled out than a hunch does.
2. **Large text crowds a phone.** With the browser's font at 24 px and a screen 360 wide, the Well of Stars' sizes from 10 to 19 run together, and the "Empty" buttons overlap.
3. **The letter shortcuts need a Latin layout.** With a Russian one, the A key picks nothing up.

## 2027-01-08, at cc74105 ("Strike out")

**No bug was found.**

Tried on the built site, in Chromium:

- 819 random games, over all eight wells, against a model written for this review. It checked the ledger's statements, the tags, the struck sizes, the clues, the verdicts and 229 presses of "Strike out". It also checked that the slate and the picture fit together, at 1280 by 800 and 360 by 740.
- A win by hints at each well, with new jars. A game of 1,500 moves answers a hint in 0.3 s.
- Double presses, held keys, keys under a dialog, drags that are interrupted, touch, a screen 320 wide, and full storage.
- Two tabs, including a strike under an open "Wipe the ledger?", and a tab left open on the earlier build. That tab says that it can't save, and overwrites nothing.

In tests that weren't kept, the guide won all 3,173 sets of jars that 16,000 seeds deal at each four-jar well, in 54 moves at most. Eight sessions of random steps on the page met no panic.

No real phone, screen reader or other browser was tried.

### For the owner to decide

The first three are gaps that README.md already names.

1. **One strike makes a rollback cost every star.** Win Town Gate. At Moon Pool, fill Amber and pour it into Blue twice, suppose 4 and strike it out. Open the build from before the button (ffd5bcf), which says that the save can't be read, and make a move. Back on today's build, the stars are still gone. The old text is under "journey.unread", but the page has no way to bring it back.
2. **A killed browser can lose a win.** Fill Amber at Town Gate, wait 12 s, win the game, and kill the browser 3 s later. It opens again at 1 move, with no stars and no notice.
3. **A clue can say "fails" while "Strike out" is disabled.** In the ticket's case 4, suppose 11 for Blue and 17 for Coral. The clue fails only for the two together, and 11 is real, so striking neither keeps to the spec. But only "How to play" says why the button is disabled.
4. **Two tabs that save within about 2 ms lose one act, and don't say so.** With "Strike out" in one and "Empty Blue" in the other, only one was kept. At 5 ms apart, both were. It took a script to press them so close together.
5. **"Start over" leaves the chalk button up.** At Moon Pool, make a move, press 7 twice in the ledger, and start over. The wiped ledger still offers "Chalk 7 on Blue".
