# Unmarked Jars at the Well

A pouring riddle in which you first have to work out how large the jars are. Only the smallest has a known size, and a pour tells you just whether the source ran dry, the receiver brimmed, or both. A ledger turns each result into a statement, such as `2B > C + 3`. Once every size is chalked on its jar, you bring each camel its exact ration.

    stet run --watch    # serves it at http://127.0.0.1:8080
    stet test           # needs Node 22.15 or later, and Chromium
    stet test --scripts # also runs those in test/, which need Python 3.10 or later
    stet prove
    stet release        # writes the site to site/dist

It's written in Stet, whose pages are experimental. It has only been tried in Chromium.

## Playing

Drag a jar, or press it and then press where it should go: the well to fill it, the palm to empty it, another jar, or a camel. "How to play" has the rules and the keys.

- **There are eight wells,** with two to four jars, to play in any order. By day the ledger strikes sizes out for you. At the three that are reached by night, you get the statements and a pencil, and name each size yourself.
- **Par** is the number of moves that the guide takes, going only by the ledger. It's shown from the start. She isn't perfect, so she can be beaten. Par earns three stars, up to half as many moves again earns two, and any other win earns one.
- **A move** is a fill, an emptying, a pour, a drink, a wrong ration, a hint or a refused chalk mark. Trying a move that would shift no water is free, and so is hearing a hint again, until water has moved or a size has been chalked.
- **Offering an empty jar is free,** and changes nothing: the camel doesn't spit, and a hint stays paid for. You're told that the jar has nothing to offer, unless the camel has had enough or a size is still to be chalked. A saved game that paid for such an offer gets the move back, and any star that it cost.
- **Each camel wears its name,** before and after it drinks. Wherever it's drawn, standing or sitting, it gets a jar that's pressed, tapped or dropped there, and it's the one that lights up. Where two overlap, that's the one in front, and a "Serve" label counts as part of its camel. A near miss goes to the camel that's within a few pixels, or else to the one whose column of sand and sky it's in.
- **Start over** keeps the jars, and **New jars** deals others. After either, in this tab or another, no size is chosen and no jar is in hand. Declining to wipe keeps the chosen size, and so does a move. A replay can earn stars, since finding a shorter way is part of the riddle. There's no undo, since a pour can't be unseen.
- **The browser saves** each well's best stars, and its game as a seed and your acts. The game that you see is what comes of playing all of those acts, in order.
- **A save that can't be read** starts a new journey, and the page says so until you dismiss the notice. Once the new journey is saved, the old text is kept under "journey.unread", and a reload doesn't bring the notice back. A tab that's already open keeps its journey if the save is damaged, and gives the notice if the save is removed.
- **If a save fails,** as on full storage, a notice says so, and you can play on. Once it's dismissed, each win that isn't saved brings it back. When there's room, the unsaved moves are saved with your next act, or as you reload or leave the page, and the notice goes. That's so even if the save was removed or damaged meanwhile.
- **If another tab saves first,** its journey replaces the unsaved moves, at once or at your next act, and saving goes on from there. The stars that they earned are kept.
- **Two tabs** play one journey. A move, hint, pencil mark, supposition, strike, chalk mark or wipe is dropped if another tab has changed the game that it was meant for. The newer game is shown, and the message says that it wasn't done, until this tab has another message. A pencil mark or a supposition has none, and nor does the other tab's next move. A tab that only follows another's play doesn't say that, though it puts down any jar in hand.
- **Text grows with the browser's font.** With fonts up to 24 pixels, on screens from 360 wide, each size and each tag's words stay within their own button or tag, no buttons overlap, and nothing scrolls sideways. To make room, the wells, the tags and the sizes take more rows, so the slate may not be in sight with the picture.
- **In high contrast** (forced colors), light or dark, a struck size has a slanting stroke, a penciled one has a level line and a dashed edge, and a chalked one has a solid ground. The chosen size has a ring.

**Limits:** a browser that's killed can lose its last minute of play. If two tabs save within a few milliseconds, one's change can be lost without a message. A build from before "Strike out" can't read a save that has a strike, and treats it as any save that can't be read. Once a newer build has saved, a tab that's still open on an older one may be unable to, and says so, until it's reloaded. The letter shortcuts need a Latin keyboard layout.

The brief left these open. A tie is reported as one, and two unknown jars may be the same size. No camel drinks until every jar is chalked. A guess that's right but unproven is refused. The ledger draws no conclusion from a camel's ration, though you may.

## The slate

Every well has a slate to reckon on, by day and by night, until every size is chalked.

- **Its clues** start as the ledger's lines that aren't "Nothing new". Oldest first, each is dropped if it follows from the others that are left, the well's range and the chalked sizes. The rest are shown oldest first, with their pours' numbers. With the range and the chalk, they allow just the sets of sizes that the pours allow, and none can be spared.
- **A clue is written** with the chalked sizes put in, while a size that's only proven stays a letter. It's divided by the greatest factor that its letters share, and rounded so that the same whole numbers fit: `2B > 15` becomes `B > 7`. Letters keep their side, unless only the right has any. There's one plain number at most, last on the side where it's positive.
- **You can suppose** one size for each unchalked jar, even one that's struck or penciled out. "Rub out" takes them all back. Beside each clue that names a supposed jar is "holds" if it's true whatever its other letters are, "fails" if it's true for none of them, or else what's left of it. Each clue is judged alone, against the whole range, so clues can all hold for sizes that aren't the real ones. None fails while all that you suppose is real.
- **Supposing is free,** and changes neither the game, the message nor which clues are shown, in this tab or another. Supposed sizes are saved for each well, as pencil marks are. Chalking a jar ends its supposition. Start over and New jars end them all, and ask first, even before any move.
- **By night, "Strike out"** strikes each supposed size that makes a clue fail and isn't struck yet, and takes those suppositions back. The message has a sentence for each, in the jars' order. With nothing to strike, the button is disabled. After a press by keyboard, the focus is on the list of the first jar that had a size struck.
- **A size has to fail a clue by itself** to be struck out, whatever else is supposed. If a clue fails only for several sizes together, any one of them may be real, so the button leaves them all.
- **Striking out is free.** It shifts no water and chalks nothing, even with one size left, and a paid hint stays paid. The size is then like one that a refused chalk mark struck, even if it was penciled out, until Start over or New jars. Like any act, it puts down a jar in hand.
- **Each jar has a list of sizes,** in which "?" takes its size back. While a list has the focus, the shortcuts other than Escape do nothing.
- **With up to five clues and the usual font** of 16 pixels, the whole slate and the whole picture are in sight together: at 1280 by 800 without scrolling, and at 360 by 740 once you've scrolled to them.

## The rules that it keeps

Sizes and amounts are whole numbers, by their types. An *act* is a fill, an emptying, a pour, an offer to a camel, a hint, a chalk mark or a strike. A *set of sizes* gives one size to each jar. These are **proved**:

| Rule | File in site/src |
|-|-|
| A pour never creates or loses water, and no jar holds more than its size. A pour's outcome says truly which jar ended up empty or full. Filling and emptying do just that, and no move touches a jar that it doesn't name. | jars.stet |
| The amount that the ledger keeps for a jar's water, such as `B − 3`, is right for every set of sizes that's still possible. | algebra.stet, ledger.stet |
| Within the range that you're told at the start, the ledger rules out a size when it contradicts the observed pours, and only then. | ledger.stet |
| Each pour adds one line, which names its jars and its outcome, and never changes. Of the sets of sizes that were still possible, its statement is true of exactly those whose pour would have ended the same way. It lists just the sizes that it ruled out, and counts as "Nothing new" just when it ruled out no set. | ledger.stet |
| Whatever you do, water comes only from the well, and goes only to the palm or a camel. A drink empties its own jar and no other. The ledger records just the moves that shifted water. | game.stet |
| A thirsty camel drinks just when every size is chalked and the jar has its exact ration. The game is won just when every camel has had its ration. | game.stet |
| The game gives out a size only when the pours leave no other. By day it's chalked at once. By night it's chalked when you name it, and it stays chalked. | game.stet |
| The real size is never struck. By day, every size that contradicts the pours is struck. By night, such a size is struck just when you've been told that it's wrong, have struck it out, or have chalked its jar. Each struck size has a line that ruled it out, and no act brings it back. | game.stet |
| Striking out never costs a move, shifts water or chalks a jar, and a paid hint stays paid. It strikes each of its sizes that the pours rule out, and no other. | game.stet |
| Each act costs one move or none, as listed above. Once a hint is paid for, it's free until water moves or a size is chalked. | game.stet |
| Offering an empty jar never changes the game or its count of moves. | game.stet |
| Rebuilding a game from its acts plays each of them once, in order. | game.stet |
| With the range and the chalked sizes, the slate's clues allow exactly the sets of sizes that the pours allow, and none can be spared. They're oldest first, and given the chalk, each says just what its pour's line does. | reckoning.stet |
| Putting sizes into a clue, dividing it and rounding it never change which whole numbers fit. A clue has a verdict just when it names a supposed jar. It holds or fails just as described above. If it does neither, what's left of it means the same as the clue, given the supposed sizes. | clue.stet |
| While every supposed size is the real one, no clue fails, and what's left of one is true. A saved size in range counts as supposed just until its own jar is chalked. | reckoning.stet |
| The sizes that are picked for "Strike out" are just the supposed ones that aren't struck and that fail a clue by themselves, in the jars' order. The pours rule each of them out, so none is real, and by day there are none. | reckoning.stet |
| Adding an act to a saved game keeps its earlier acts and its pencil marks. A strike takes back its own jars' suppositions, and no others. | journey.stet |
| A wiped game has no acts, pencil marks or suppositions, and keeps its stars. It never counts as the same game as the one that it wiped, while a game with one more act always does. | journey.stet |
| Recording what's supposed changes no well's game, pencil marks or stars. | journey.stet |
| From any position, every size can still be deduced, every ration measured and the game won. | plodder.stet, deal.stet |
| If two games differ only in their real sizes, the same jars are empty and full, the same sizes are chalked and struck, the slate has the same clues, and the guide gives the same hint. Only a pour that shifts water can get a different answer. | secrecy.stet |
| The guide never advises a chalk mark or an offer that would be refused. | guide.stet |
| A win earns the stars listed above for its moves and par. | journey.stet |
| A change to a game is accepted just when the save still has the well and the game that the change was meant for. It never lowers any well's stars, and changes no other well. Giving back stars that an empty offer cost never lowers them, and changes nothing else. | journey.stet |
| Taking another tab's journey with this tab's stars gives each well the better of the two, and changes nothing else in that journey. | journey.stet |
| The seed that's chosen for New jars deals other sizes. | route.stet |

**Where the proofs stop:**

- They're about calls that return. Only the proof that a game can be won also shows that its calls end, and that they don't panic, unless a 64-bit count overflows.
- That proof uses a slow method of its own, so it doesn't show that the guide's hints win.
- They stop at the values that the page is given. None is about what it draws, which act a gesture makes, or what it saves.
- They say what a clue means, and not how simple it is. So they don't show that a chalked or supposed size has taken its letter's place.
- The rations and par are worked out from the real sizes, so they do tell you something about them. The proof of secrecy compares games that have the same rations, and leaves par out.
- The search for rations isn't proved. That each of the well's camels has a recipe that works is **checked at each deal**, which would otherwise panic. New jars tries seeds until one deals other sizes.
- Nor is it proved that the guide finds a hint. That she has one until the game is won is **checked on every call**.

These are **only tested**:

- The guide's hints lead to a win, in under 60 moves and with none that's pointless. With two jars, that's tried from every position of one deal for each set of jars that makes enough riddles. With three, it's tried from the start of such a deal for each set. At every well, it's also tried on generated seeds, after up to 120 random acts.
- A deal passes that check, no two of its camels have the same ration, and each well's first seed deals what it always has.
- Par, and that nothing can be played after a win.
- How statements and amounts are written out. Generated ones are read back, and worked out as a reader would.
- Which of several sufficient sets of clues the slate keeps, that the chalked and supposed sizes are put in, that each clue is in its lowest terms, and how it's written out. On generated games at every well, the clues, the verdicts and the sizes to strike are compared with a plain model that goes by the ledger's text.
- That the page saves each act that changes the game, has all the saved acts played again, and shows the result truly. readback.tests compares the jars, the tags, the ledger, the slate, the rations and the count of moves with a plain model, after each act of one whole game at each well.
- That no gesture in a tab that has fallen behind changes a saved game, and that the tab says so. two_tabs.tests tries each way of saving.
- That saving goes on after a failure, keeps the stars and the other tab's game, and gives the notice. storage_walk.tests compares the page and the save with a plain model, after each step of six random walks.
- That a lost save is announced, and which stars an older save is owed, by examples.
- That a jar goes to the camel that it's taken to. test/camels.py tries points all round the outlines of three camels, standing and sitting, by press and drag at 1280 by 800, and by tap at 360 by 740.
- That the camels' names cover no ration, jar or other name, at each well, at 1280 by 800 and 360 by 740.
- That large text fits. test/large_text.py measures the whole page at three points of a game at each well, on the narrowest screen with the largest font, and on other widths and fonts that it draws.
- That sizes can be read and told apart in high contrast. test/high_contrast.py compares their pictures, with the forced colors that Chromium emulates.
- That a wipe leaves nothing behind. wipe.tests compares the wiped page with a reloaded one.
- That supposing on the page is free and leaves the message alone, that its keys move no jar, and that a save from before the slate opens, by examples. That the slate is in sight with the picture is tried with four clues and with five, with and without a touch screen.
- That "Strike out" is there only by night, is disabled with nothing to strike, and strikes the sizes that were picked. That they outlast a reload, travel and a second tab, where the focus goes, and that a save from before the button opens, by examples.
- The page's sentences, that its message stays in sight, tapping, dragging, the keys, saving and playing in two tabs, by examples.

No test listens to the sounds or to a screen reader, or watches the animations.

## The code

The files in the table have no vars or views, and nor do terms, recipes, notation, narration, names, layout and trip. plodder.stet and secrecy.stet are there only for their proofs, and the page doesn't import them. session.stet has the game that's being played, hand.stet has the jar that's picked up, and keys.stet has the shortcuts. The rest are views, most with a style sheet of the same name.

model.tests is the plain model of a game, paper.tests is that of the slate, and `Game.ruling` restates the rules for the claims. Keep them all apart from the code that they check.

A page test can't set the browser's font, force its colors or ask what's drawn at a point. The scripts in test/ do that on the built site, through test/chromium.py.

A game is saved as its seed and its acts. So a change to deal.stet, to the order of the search in recipes.stet, to a row of route.stet or to Stet's `random` can change the jars or rations in games that are already saved. route.tests pins each well's first deal, to give warning of that.

The page uses Stet's look, icons, tabs, dialogs, toasts, tooltips and shortcuts. It leaves out extra/data_table, since the ledger and the slate are lists in one fixed order, with nothing to sort or filter. A size is supposed with the browser's own select, and not menus or a combobox, since a dozen plain numbers need no markup or search. Only a lost save gets a toast, since a pour's result has to stay up while you think. The notice of a failed save is the page's own, since it has to go when saving works again, which a plain toast can't, and come back at a win, which the slot's can't.
