# Unmarked Jars at the Well

This is a game for people who like pouring riddles, and it begins a step earlier than they do: you have to work out how large the jars are. Only the smallest has a known size, and a pour tells you just whether the source ran dry, the receiver brimmed, or both. A ledger turns each result into a statement about the sizes. Once every size is chalked on its jar, you bring each camel its exact ration.

## Running it

The game is a web page written in Stet, whose pages are experimental. You need Stet, and Node 22.15 or later. Run this in the project's folder, and open http://127.0.0.1:8080.

    stet run --watch

`stet prove` checks the proofs, and `stet test` runs the tests, which need Chromium. `stet test --scripts` adds those in test/, which need Python 3.10 or later. `stet release` writes the site to site/dist.

## Winning Town Gate

A new browser starts at Town Gate. Amber takes 3 liters, Blue takes from 4 to 8, and Zahra the camel wants 4. The ledger writes B for the size of Blue.

To fill or empty a jar, press the button under it. To pour or serve, press the jar and then where it should go, or drag it there.

1. Fill Amber, and pour it into Blue. Amber runs dry, so the ledger says `B > 3`, and "Nothing new".
2. Fill Amber, and pour it into Blue again. Blue brims, so the ledger says `B < 6`, and "Rules out 6–8 for Blue". Amber is left with `6 − B` liters.
3. Empty Blue, and pour Amber into it. Amber runs dry, so the ledger says `2B > 6`, and "Nothing new".
4. Fill Amber, and pour it into Blue. That fits too, so the ledger says `2B > 9`, and "Rules out 4 for Blue". Only 5 is left, so it's chalked on Blue, which has 4 liters in it.
5. Take Blue to Zahra. The page says "Zahra drank exactly 4 liters." You took 9 moves, which is par, and earns three stars.

"How to play" on the page explains the rest, and lists the keys.

## What's proved, and what's only tested

Sizes and amounts are whole numbers, by their types. These rules are **proved**, in the files of site/src that are named.

- Pouring never creates or loses water or overfills a jar, and its outcome is reported truly. No move touches a jar that it doesn't name. Water comes only from the well, and goes only to the palm or a camel (jars, algebra, game).
- Within the well's range, the ledger rules out a size just when it contradicts the observed pours. Its statements and amounts are right for every set of sizes that's still possible (algebra, ledger).
- A size is chalked only when the pours leave no other, and the real size is never struck. A thirsty camel drinks just when every size is chalked and the jar has its exact ration. Moves and stars are counted as the rules below say (game, journey).
- From any position, every size can still be deduced, every ration measured and the game won (plodder, deal).
- With the range and the chalk, the slate's clues allow just what the pours allow, and none can be spared. Its verdicts are right, and "Strike out" picks just the sizes that the rules below say (clue, reckoning).
- Games that differ only in their real sizes have the same full and empty jars, chalk, strikes, clues and hint. Only a pour that shifts water can tell them apart. The guide never advises a chalk mark or an offer that would be refused (secrecy, guide).
- A change to a game is accepted just when the save still has the well and the game that it was meant for. It never lowers any stars, and changes no other well. Rebuilding a game from its acts plays each once, in order, and the seed that's chosen for New jars deals other sizes (journey, game, route).

It's **only tested** that the hints lead to a win, that par is right, that the camels' rations differ, and that nothing can be played after a win. The page's wording, drawing and gestures are only tested too, and so is its saving, in one tab or two. [Where the proofs stop](#where-the-proofs-stop) has the details.

## The rules in detail

### Playing

- **There are eight wells,** with two to four jars, to play in any order. Two unknown jars may be the same size, and no two camels at a well have the same ration. The game is won when every camel has drunk.
- **The ledger** gains a line for each pour, which never changes, and a tie is reported as one. A line lists the sizes that it ruled out, and is "Nothing new" if it ruled out no set of sizes. The ledger draws no conclusion from a camel's ration, though you may.
- **By day,** a size is struck as soon as it's ruled out, and chalked as soon as it's proven. **By night,** at three of the wells, you get the statements and a pencil, and name each size yourself. A guess that's right but unproven is refused. A size that's ruled out is struck only when you try to chalk it, strike it out or chalk its jar. Chalk and strikes stay until the game is wiped, and choosing a struck size names the pour that ruled it out.
- **An act** is a fill, an emptying, a pour, an offer to a camel, a hint, a chalk mark or a strike. **A move** is an act that counts: a fill, an emptying, a pour, a drink, a wrong ration, a hint or a refused chalk mark. Trying a move that would shift no water is free, and so is hearing a hint again, until water has moved or a size has been chalked. There's no undo, since a pour can't be unseen.
- **Par** is the number of moves that the guide takes, going only by the ledger. It's shown from the start, and can be beaten. Par earns three stars, up to half as many moves again earns two, and any other win earns one.
- **No camel drinks until every jar is chalked,** and a drink empties the jar. Offering an empty jar is free and changes nothing. You're told that it has nothing to offer, unless the camel has had enough or a size is still to be chalked.
- **A jar goes where you press, tap or drop it:** the well fills it, and the palm empties it. Each camel wears its name, before and after it drinks. It gets the jar, and lights up, wherever it's drawn, standing or sitting. Where two overlap, that's the one in front, and a "Serve" label counts as part of its camel. A near miss goes to the camel that's within a few pixels, or else to the one whose column of sand and sky it's in.
- **Start over** keeps the jars, and **New jars** deals others. Both wipe the game, its pencil marks and its suppositions, and ask first if it has any of those or any moves, unless it's won. The stars are kept, and a replay can earn more. After a wipe, in this tab or another, no size is chosen and no jar is in hand. Any act puts the jar down, but a move keeps the chosen size, as does declining to wipe.

### The slate

Every well has a slate to reckon on, until every size is chalked.

- **Its clues** start as the ledger's lines that aren't "Nothing new". Oldest first, each is dropped if it follows from the others that are left, the well's range and the chalked sizes. The rest are shown oldest first, with their pours' numbers.
- **A clue is written** with the chalked sizes put in, while a size that's only proven stays a letter. It's divided by the greatest factor that its letters share, and rounded so that the same whole numbers fit: `2B > 15` becomes `B > 7`. Letters keep their side, unless only the right has any. There's one plain number at most, last on the side where it's positive.
- **You can suppose** one size for each unchalked jar, from its list, even one that's struck or penciled out. It's free, and changes neither the game, the message nor which clues are shown, in any tab. "?" takes a size back, "Rub out" takes them all, and chalking a jar ends its own. While a list has the focus, the shortcuts other than Escape do nothing.
- **A clue that names a supposed jar** says "holds" if it's true whatever its other letters are, "fails" if it's true for none of them, or else what's left of it. Each is judged alone, against the whole range, so all can hold for sizes that aren't the real ones. None fails while all that you suppose is real.
- **By night, "Strike out"** strikes each supposed size that isn't struck yet and fails a clue by itself, even if it's penciled out, and takes those suppositions back. Sizes that fail only together are left, since any one may be real. It's free, leaves a hint paid for, shifts no water and chalks nothing, even with one size left. The message has a sentence for each size, in the jars' order, and a press by keyboard moves the focus to the first of those jars' lists. With nothing to strike, the button is disabled.

### Saving

- **The browser saves one journey,** which all its tabs play. For each well, that's the best stars, the pencil marks, the suppositions, and the game as a seed and your acts. An old save that paid for offering an empty jar gets the move back, and any star that it cost.
- **When another tab saves first, its journey wins.** It replaces any unsaved moves, at once or at your next act, though their stars are kept. An act, pencil mark, supposition or wipe that was meant for the older game is dropped. The newer game is shown, and the message says that the gesture wasn't done. That stays until this tab has another message, so it outlasts pencil marks, suppositions and the other tab's moves. A tab that only follows another's play doesn't say it, though it puts down any jar in hand.
- **When a save fails or is lost, a notice says so** until you dismiss it. After a failure, as on full storage, you can play on, and each win that isn't saved brings the notice back. When there's room, the unsaved moves are saved with your next act, or as you reload or leave the page, and the notice goes. That's so even if the save was removed or damaged meanwhile. Otherwise, a save that's removed, or can't be read as the page opens, starts a new journey. Once that's saved, the unread text is kept under "journey.unread", and a reload brings no notice. An open tab keeps its journey if the save is only damaged.

### Screens

- **With up to five clues and the usual font** of 16 pixels, the whole slate and the whole picture are in sight together: at 1280 by 800 without scrolling, and at 360 by 740 once you've scrolled to them.
- **Text grows with the browser's font.** Up to 24 pixels, on screens from 360 wide, each size and each tag's words stay within their button or tag, no buttons overlap, and nothing scrolls sideways. The wells, the tags and the sizes take more rows, so the slate may not be in sight with the picture.
- **In high contrast** (forced colors), light or dark, a struck size has a slanting stroke, a penciled one has a level line and a dashed edge, and a chalked one has a solid ground. The chosen size has a ring.

## Limits

- The page has only been tried in Chromium.
- A browser that's killed can lose its last minute of play.
- If two tabs save within a few milliseconds, one's change can be lost without a message.
- A build from before "Strike out" treats a save that has a strike as one that can't be read.
- Once a newer build has saved, a tab that's still open on an older one may be unable to, and says so, until it's reloaded.
- The letter shortcuts need a Latin keyboard layout.
- The water gauge on a jar's tag doesn't show in high contrast, though the amount is written above it.

## Where the proofs stop

- They're about calls that return. Only the proof that a game can be won also shows that its calls end, and that they don't panic, unless a 64-bit count overflows. It uses a slow method of its own, so it doesn't show that the guide's hints win.
- They stop at the values that the page is given. None is about what it draws, which act a gesture makes, or what it saves.
- They say what a clue means, and not how simple it is. So they don't show that a chalked or supposed size has taken its letter's place, or which of several sufficient sets of clues is kept.
- The rations and par are worked out from the real sizes, so they do tell you something about them. The proof of secrecy compares games that have the same rations, and leaves par out.
- The search for rations isn't proved. That each camel has a recipe that works is **checked at each deal**, which would otherwise panic. New jars tries seeds until one deals other sizes.
- Nor is it proved that the guide finds a hint. That she has one until the game is won is **checked on every call**.

What isn't proved is mostly tested by examples. These tests go further.

- The hints win in under 60 moves, with none that's pointless. That's tried on a deal for each set of jars that makes enough riddles, from every position with two jars and from the start with three. At every well, it's also tried on generated seeds, after up to 120 random acts.
- Generated statements and amounts are read back as a reader would, and the slate is compared with a plain model on generated games.
- readback.tests compares the page with a plain model after each act of a game at each well. storage_walk.tests does so for the save, on six random walks through failures. two_tabs.tests tries each way of saving in a tab that's behind, and wipe.tests compares a wiped page with a reloaded one.
- The scripts in test/ try the camels' outlines, large text and high contrast on the built site, since a page test can't ask what's drawn at a point, set the font or force colors.

No test listens to the sounds or to a screen reader, or watches the animations.

## The code

**Take care in changing a deal.** A game is saved as its seed and its acts. So a change to deal.stet, to the order of the search in recipes.stet, to a row of route.stet or to Stet's `random` can change the jars or rations in games that are already saved. route.tests pins each well's first deal, to give warning of that.

The proved files have no vars or views, and the page doesn't import plodder.stet or secrecy.stet. The page's state is mostly in these:

| File | What it has |
|-|-|
| session.stet | The game that's being played, and how long a choice, a jar in hand and the news last |
| saving.stet | The save, and recovery when it fails or is lost. old_saves.stet gives back stars |
| message.stet | Which message wins, and what ends it |
| hand.stet | The jar that's picked up, and what the pointer is over |

The page tests share helpers.tests. model.tests, paper.tests, reader.tests, the models in readback.tests and storage_walk.tests, `Game.ruling` and the other spec functions all restate the rules on purpose. Keep them apart from the code that they check.

The page uses Stet's look, icons, tabs, dialogs, toasts, tooltips and shortcuts. It leaves out extra/data_table, since the ledger and the slate have nothing to sort or filter, and menus and combobox, since a plain select suits a dozen numbers. Only a lost save gets a toast. A pour's result has to stay up while you think, and the notice of a failed save has to go when saving works and come back at a win.
