# Reviews

## 2027-01-08, at cc74105 ("Strike out")

**No bug was found.**

Tried on the built site, in Chromium:

- 819 random games, over all eight wells, against a model written for this review. It checked the ledger's statements, the tags, the struck sizes, the clues, the verdicts and 229 presses of "Strike out". It also checked that the slate and the picture fit together, at 1280 by 800 and 360 by 740.
- A win by hints at each well, with new jars. A game of 1,500 moves answers a hint in 0.3 s.
- Double presses, held keys, keys under a dialog, drags that are interrupted, touch, a screen 320 wide, and full storage.
- Two tabs, including a strike under an open "Wipe the ledger?", and a tab left open on the earlier build. That tab says that it can't save, and overwrites nothing.

In tests that weren't kept, the guide won all 3,173 sets of jars that 16,000 seeds deal at each four-jar well, in 54 moves at most. Eight sessions of random steps on the page met no panic.

No real phone, screen reader or other browser was tried.

### For the owner to decide

The first three are gaps that README.md already names.

1. **One strike makes a rollback cost every star.** Win Town Gate. At Moon Pool, fill Amber and pour it into Blue twice, suppose 4 and strike it out. Open the build from before the button (ffd5bcf), which says that the save can't be read, and make a move. Back on today's build, the stars are still gone. The old text is under "journey.unread", but the page has no way to bring it back.
2. **A killed browser can lose a win.** Fill Amber at Town Gate, wait 12 s, win the game, and kill the browser 3 s later. It opens again at 1 move, with no stars and no notice.
3. **A clue can say "fails" while "Strike out" is disabled.** In the ticket's case 4, suppose 11 for Blue and 17 for Coral. The clue fails only for the two together, and 11 is real, so striking neither keeps to the spec. But only "How to play" says why the button is disabled.
4. **Two tabs that save within about 2 ms lose one act, and don't say so.** With "Strike out" in one and "Empty Blue" in the other, only one was kept. At 5 ms apart, both were. It took a script to press them so close together.
5. **"Start over" leaves the chalk button up.** At Moon Pool, make a move, press 7 twice in the ledger, and start over. The wiped ledger still offers "Chalk 7 on Blue".
