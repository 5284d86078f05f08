# Cottage Firewood Book

A web page for a cottage's woodpiles. It estimates when each pile will be dry, says which one to burn next and whether the sauna will have enough next winter, and works out how much to cut in spring. There's no server, and the book is kept in your browser.

It's written in Stet, whose pages are experimental. It has been tried only in Chromium.

    stet run      # serves it at http://127.0.0.1:8080
    stet test     # runs the tests, most page tests in Chromium
    stet prove    # proves the claims

To host it, serve what `stet release` writes to site/dist at the top of a site, with index.html as the answer for any other path.

## Using it

It opens on an example cottage. Drag **Look ahead** to watch the piles dry and burn, and then press **Start my own book**.

1. Add your **stoves**, with the longest log that each takes.
2. Add your **woodpiles**. On a pile's page you can note a moisture reading, split it or restack it.
3. Add **visits**. When one is over, record the baskets that it burned, and they come off the piles.

**Settings** has the drying rates, and a backup to save or open. Undo takes back the last 100 changes, until the page is reloaded or another tab changes the book.

## The rules that it keeps

These are proved for every input, in site/src/rules:

- **Wood is never recommended for a stove that it's too long for, or before its estimated dry date.** That holds for every batch in the pile, and if any pile qualifies, one is recommended. From its dry date on, no estimate or reading of a batch is over the limit. (advice.stet, drying.stet)
- **Restacking preserves the amount of wood and each batch's age.** Afterward there's exactly as much of each species, length and stacking date as before. The amount asked for is what arrives, other piles are untouched, and a refused move changes nothing. (yard.stet)
- **A measured reading always overrides the estimate for its date,** for the batch that was measured. (drying.stet)
- Given a list of piles and of needs, the forecast uses no wood that's too long or not yet dry, takes no more from a pile than it has, and counts each litre that's needed as either burned or short. (forecast.stet)

These are only tested:

- The drying arithmetic, against dates that were worked out separately.
- That a valid restacking is accepted, and that moved wood keeps its readings and the drying that it had done.
- Which of several suitable piles comes first, the piles that Look ahead shows and flags, typical use, the expected visits, the verdict on next winter and the amount to cut.
- Everything that the page shows, and its forms, saving, Undo and use in two tabs.

The default drying rates are plausible guesses for Finland, and haven't been checked against real wood. Trust a meter over them.

## What it decides where the brief is silent

- **Amounts** are stacked cubic metres, and a basket is 50 litres. Species are taken to give the same heat.
- **Drying.** Fresh wood starts at 45 to 55% and tends toward 14%, by a daily share that depends on its species, length and shelter and on the month. It's dry at 20%, unless you change that. The estimate starts again from each reading, and never has wood getting wetter. It stops five years after a batch's last move or reading.
- **A pile** is judged by its longest log and its wettest batch. Its oldest batch burns first, and it leaves the book when it's empty.
- **Burn next** is the oldest suitable pile, except that wood which fewer stoves can take goes first.
- **Typical use** is each stove's average for a recorded day, for winter (October to April) and for summer. Your guess stands until there's a visit in that season.
- **Expected visits** are the planned ones, topped up so that each month is as busy as it was a year before. That errs high when a holiday moves to another month, and can be switched off. A past visit counts as still to come until it's recorded.
- **Next winter** is the first that hasn't begun. The verdict counts only wood that's already stacked, and on a day when that runs short the sauna is served first.
- **The spring cut** covers two winters, unless you change that, and is rounded up to 0.1 m³ for each stove. What's needed before new wood could dry is listed as wood to buy. From June on, it's next spring's cut.
- **Removing a recorded visit** doesn't put its wood back, though undoing the record does. Removing a stove drops what it burned from the figures.

## The code

In site/src, rules/ has the types and plain functions, state.stet the saved book, and screens/, forms/ and pictures/ the views. Each file's tests are beside it.

It uses Stet's look, data table, dialogs, menus, toasts, tooltips, icons, undo and file button. It leaves out tabs, since each screen has an address. The charts are drawn by hand, as there's no part for them.
