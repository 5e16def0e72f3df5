# Unmarked Jars at the Well

A pouring riddle in which you first have to work out how large the jars are. Only the smallest has a known size, and a pour tells you just whether the source ran dry, the receiver brimmed, or both. A ledger turns each result into a statement, such as `2B > C + 3`. Once every size is chalked on its jar, you bring each camel its exact ration.

    stet run --watch    # serves it at http://127.0.0.1:8080
    stet test           # needs Node 22.15 or later, and Chromium
    stet prove
    stet release        # writes the site to site/dist

It's written in Stet, whose pages are experimental. It has only been tried in Chromium.

## Playing

Drag a jar, or press it and then press where it should go: the well to fill it, the palm to empty it, another jar, or a camel. "How to play" has the rules and the keys.

- **There are eight wells,** with two to four jars, to play in any order. By day the ledger strikes sizes out for you. At the three that are reached by night, you get the statements and a pencil, and name each size yourself.
- **Par** is the number of moves that the guide takes, going only by the ledger. She isn't perfect, so she can be beaten. Par earns three stars, up to half as many moves again earns two, and any other win earns one.
- **A move** is a fill, an emptying, a pour, a drink, a wrong ration, a hint or a refused chalk mark. Trying a pour that would shift no water is free.
- **Start over** keeps the jars, and **New jars** deals others. There's no undo, since a pour can't be unseen. The browser saves each well's game and its best stars.

The brief left these open. A tie is reported as one, and two unknown jars may be the same size. No camel drinks until every jar is chalked. A guess that's right but unproven is refused. The ledger draws no conclusion from a camel's ration, though you may.

## The rules that it keeps

Sizes and amounts are whole numbers, by their types. These are **proved**, for every call that returns:

| Rule | File in site/src |
|-|-|
| A pour never creates or loses water, and no jar holds more than its size. A pour's outcome says truly which jar ended up empty or full. | jars.stet |
| A statement is true of exactly those sizes whose pour would have ended the same way. | algebra.stet |
| Within the range that you're told at the start, the ledger rules out a size when it contradicts the observed pours, and only then. | ledger.stet |
| Every ration that's asked for can be measured with the jars dealt, whatever is in them now. | deal.stet |
| The real size is never ruled out, and a size is chalked only when the pours leave no other. | game.stet |
| A thirsty camel drinks just when every size is chalked and the jar has its exact ration. | game.stet |
| Recording a visit never lowers any well's stars. | journey.stet |

These are **only tested**:

- A deal has its full number of camels, and the guide can deduce its sizes and win it. That's tried on a few seeds for each well.
- Filling and emptying, the count of moves, par and the stars that a game earns.
- How a statement is written out, and which pour is named as having struck a size.
- Showing that a jar is empty or full gives no size away.
- All that the page draws and says, dragging, the keys and saving.

No test listens to the sounds or watches the animations.

## The code

The files above have no vars or views, and nor do terms, recipes, guide, route, notation, narration, names, layout and trip. session.stet has the game that's being played, hand.stet has the jar that's picked up, and keys.stet has the shortcuts. The rest are views, most with a style sheet of the same name.

A game is saved as its seed and its acts. So a change to deal.stet or to a row of route.stet changes the jars in games that are already saved.

The page uses Stet's look, icons, tabs, dialogs, tooltips and shortcuts. It leaves out extra/data_table, since the ledger is a log in one fixed order, with nothing to sort or filter. It also leaves out toasts, since a pour's result has to stay up while you think.
