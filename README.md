# Cottage Firewood Book

A web page for a cottage's woodpiles. It estimates when each pile will be dry, says which one to burn next and whether the sauna will have enough next winter, works out how much to cut in spring, and suggests the next job in the yard. There's no server, and the book is kept in your browser.

It's written in Stet, whose pages are experimental. It has been tried only in Chromium.

    stet run      # serves it at http://127.0.0.1:8080
    stet test     # runs the tests, most page tests in Chromium
    stet prove    # proves the claims

To host it, serve what `stet release` writes to site/dist at the top of a site, with index.html as the answer for any other path.

## Using it

It opens on an example cottage. Drag **Look ahead** to watch the piles dry and burn, and then press **Start my own book**.

1. Add your **stoves**, with the longest log that each takes.
2. Add your **woodpiles**. On a pile's page you can note a moisture reading, or split, restack or saw it.
3. Add **visits**. When one is over, record the baskets that it burned, and they come off the piles.

**Settings** has the drying rates, and a backup to save or open. Undo takes back the last 100 changes, until the page is reloaded or another tab changes the book.

### Recording a visit

- Wherever the form suggests no pile, "From" begins as "Choose a pile", and a line with more than 0 baskets is refused until you choose a pile or "Wood that isn't in the book". The refusal names the first such stove. In a book with no piles, it begins as "Wood that isn't in the book".
- A record takes only batches that fit the stove. Those that were dry by the visit's last day go first, oldest first, and then the others, oldest first. Stoves that take shorter logs get theirs first.
- It's refused if a pile has too little wood, or enough but too little that fits a stove. The refusal then names that stove.

### Using up a pile first

A stove's form has **Use up first**, which lists every pile as Woodpiles does, and begins as "No pile". The stove's card names a pile that's chosen.

- The chosen pile moves to the front of that stove's burning order, and the others keep their order behind it. It's still passed over while it's too long for the stove or isn't dry.
- Burn next, Look ahead, the pile suggested for a record and all that's worked out from the forecast follow that order, even if it leaves more to buy or cut. Burn next says when it gives a stove its chosen pile.
- Each stove has its own choice, and two may choose the same pile. A choice doesn't keep the pile from the other stoves, or change their order. Choosing changes no pile, visit or other stove.
- The choice stays with the pile when it's renamed, and when wood is added or taken. It never passes to another pile, even one that gets all the wood or has the same name.
- When the pile leaves the book, the stove is back to "No pile", and one Undo brings back both. That includes a pile that's restacked or sawn whole into a new one.

### Sawing

**Saw** takes an amount from each batch, as Split does, and a new length, which is that of the longest piece. Offcuts count, so no wood is lost. The wood may stay in its pile.

- Sawn wood keeps its species, stacking date, readings and moves, and its estimate up to and including the sawing day, unless that had stopped (see Limits). From there it dries at the new length's rate, under the shelter that it went to. It fits a stove by its present length, and can be sawn again, even on the same day.
- A sawing is refused if it takes no wood or more than there is, or if the length is under 10 cm or isn't shorter than every batch that it takes from. So is a date in the future, or before that wood was stacked, last changed its shelter, or was last measured or sawn.
- The form opens as Split's does, with half of each batch going to a new pile. The length has to be typed.
- Sawn wood can't be restacked on a date before its sawing. Correct changes its present length, which has to stay under the one before, and can't put its stacking after a sawing.

### The next job

When a job in the yard would help, the overview suggests one. A job takes wood from one batch to a new pile in the woodshed, today. Its button opens the form filled in, and the other answers don't count it until that's saved.

- For each stove that lacks wood, each batch is considered, sawn to that stove's longest log if it's longer. The amounts considered are what that stove has to buy, if any, and all that it lacks. Each is rounded up to 0.1 m³, but is no more than the batch has.
- A job helps if, over all the stoves and before rounding, it leaves less to buy, or as much to buy and less to cut. It's never suggested if, between today and the end of next winter, the sauna would then lack more in all, or first run short sooner.
- The one suggested leaves the least to buy. Ties go to the least to cut, the least wood handled, the oldest wood, the longest logs afterward, and then the pile and batch listed first.
- It gives the totals to buy and cut afterward, adding up each stove's rounded amount. Done as suggested, it leaves just those. The form takes the job's exact amount, even if that leaves a few litres of the batch behind.

## The rules that it keeps

### Proved

These hold for every input to the functions in site/src/rules, with three gaps that they share:

- No proof covers what a screen passes to them or draws from their answers, or a call that panics, as one would on a sum too large for 64 bits.
- A batch's estimate stops five years after its last move, reading or sawing (see Limits), and so do the rules about it.
- "Enough" and "short" are about the forecast, which may not be what happens. Some of what goes into it is only tested: the number of usual days, and how a room's need is divided among its stoves.

**What to burn** (advice.stet, drying.stet, forecast.stet, book.stet)

- **Wood is never recommended for a stove that it's too long for, or before its estimated dry date.** That holds for every batch in the pile. The dry date is the first day from which no estimate or reading of the batch is over the limit.
- **If any pile may be burned, Burn next gives one,** in the order described below. Other stoves' choices don't change that order.
- **A stove's chosen pile goes first whenever it may be burned.** Burn next gives it, and in the forecast the stove burns nothing else while that pile fits, is dry and has wood left.
- **Choosing a pile changes no pile, visit or other stove.** Ending the choice of a pile that has left the book changes nothing else, and a book never opens with a choice that names no pile. That a choice ends as soon as its pile leaves is only tested.
- **The pile that's suggested for a record** fits the stove and was dry by the visit's last day. It's the chosen pile if that fits and was dry by the first day. One is found if any will do, though the form leaves it out for a visit that ended over 30 days ago.

**The piles** (yard.stet, pile.stet, wood.stet, drying.stet, book.stet)

- **Restacking and sawing preserve the amount of wood and each batch's age.** Just the amount asked for leaves each batch. It arrives in the pile that you named with its species, stacking date, readings, moves and sawings, and other piles are untouched. Batches are joined only if they differ in nothing but size.
- **A restacking changes only the wood's shelter, and a sawing only its length and shelter.** A new shelter replaces any that was noted for the same day.
- **Moved or sawn wood keeps the drying that it had done.** Its estimate is the same for each day up to and including that one.
- **A restacking or a sawing is refused only for a reason, and then changes nothing.** A sawing's reasons are under Sawing. A restacking is refused if it takes no wood or more than there is, has no other pile to go to, is dated before that wood was stacked, last changed its shelter or was last sawn, or takes part of a batch and is dated before its last reading. So neither gives a later reading to two parts of a batch.
- **A measured reading always overrides the estimate for its date,** for the batch that it's entered on. Each other day follows from the day before, at the length and under the shelter that the batch had then. Noting or removing a reading changes nothing else in the batch.
- **A correction keeps a batch's readings, moves and sawings.** It can't put the stacking after any of them, or make the logs as long as they were before a sawing.
- **Recording a visit takes from each pile just what you say was burned from it,** and notes each stove's total. What's left keeps its history, and nothing else changes, except that a choice ends with an emptied pile. A record is accepted just when the visit is over and isn't recorded yet, its stoves are in the book, the piles have enough wood that fits them, and no stove is over 1,000 baskets. A refused record changes nothing.
- **A record never takes logs that are too long for the stove, and takes wet wood only once the pile's dry wood that fits is gone.** Within the dry wood and within the wet, the oldest goes first. That order is proved of each stove's take from a pile. That it's given the visit's last day, and that small stoves get theirs first, is only tested.
- **A record's line begins as wood that isn't in the book only when the book has no piles,** and a line with no pile chosen is refused just when it burned something. (source.stet)
- **The name that's suggested for a split** is one that no pile has, with the lowest such number from 2 up.
- **Adding, changing or removing a pile leaves the other piles alone,** and saving a stove or a visit leaves the others alone.

**The forecast** (visit.stet, demand.stet, forecast.stet, outlook.stet, job.stet)

- **Typical use** is the average for the season's recorded days, rounded up to a litre. With fewer than seven, it's the average of a week whose missing days count at the guess.
- **Each planned day wants its wood on that very day,** or today if it's past and not recorded. A pile counts for that day just when all that's left of it fits the stove, and the pile is dry by then. No pile gives more than it has, and a stove goes short only once every pile that it may burn is used up.
- **The forecast always burns the pile that comes first in Burn next's order, going by the wood that's then left.** It burns a pile's oldest batch first, or the first listed of equals, and chooses again as soon as a batch is gone.
- **A month gets no more usual days than it has dates, from today on, that no visit covers.**
- **Days are served one at a time, and the sauna first within each,** even when several want their wood on one date.
- **The headline never says that the sauna has enough while the forecast leaves it lacking** on any day from today to the end of next winter. It's a warning just when the sauna lacks wood before that winter, and then gives all that it lacks until then and when that begins. Otherwise it's next winter's verdict.
- **"Enough" for next winter means that the sauna needs some wood, and the forecast has found all of it** in the book's own piles. "Short" gives the need less what was found. The need is the sauna stoves' typical use for the expected days, which include every planned day of that winter, at the winter rate.
- **All that a stove lacks in the forecast is listed to cut or to buy,** and the cut counts only what's wanted from new birch's dry date on. It isn't proved that getting those amounts ends the shortage, and with a chosen pile or a mixed one it may not (see Limits).
- **A suggested job promises just the totals to buy and cut that the forecast gives once it's done,** on the same day. That its filled-in form records that same job is only tested.

### Checked as it runs

A saved book or a backup is refused if a number is out of range, a reading, a move or a sawing is older than its wood, the sawings are out of order or don't shorten it, a pile is empty, or an id could be given twice. A choice of a pile that isn't in the book opens as "No pile".

Before a job is suggested, it's done in a copy of the book. That checks on every call that the book accepts it, that it helps, and that the sauna would lack no more and run short no sooner. It's proved that no job is suggested without passing that check. (job.stet)

### Only tested

- The share of its water that wood loses in a day, which the proofs take from the rates as given. The tests have dates that were worked out separately.
- Which months are winter, which season a recorded visit teaches, and the dates of the spring cut.
- How many usual days are added to the planned ones, and on which day. The proof says only that they take none away, that a month has room for them, and that there are none when they're switched off.
- The month in which a winter's or a stove's shortage begins, the stock by month, the rounded totals on the spring cut's card, and that cutting as advised leaves no more lacking than there was to buy. That last test has two stoves, and one batch to a pile (see Limits).
- That a record's suggestion follows Burn next's order for the piles that aren't chosen, and that with no pile chosen and one batch to a pile, no other order would leave less lacking over all the stoves together.
- That a whole record leaves the same wood as taking it a litre at a time, and which stove a refusal names.
- That the forecast and Look ahead's flags agree with asking Burn next for each litre in a real yard. The proof judges a part-burned pile by the whole pile's dry date, which has passed by then.
- That each stove gets its own part of its room's need. The proof is of the room's total.
- That a choice stays with its pile through every kind of change, ends when the pile leaves, and never passes to another.
- That a job is found whenever one helps, and that it's the best. A drawn test compares it with doing every job in a copy of the book, both with and without chosen piles.
- That every book which the page saves can be opened again.
- That each form changes the batch, pile or visit that it was opened for, and that each screen asks the rules about the right day and rates. That includes Burn next, the flags in Look ahead and "Ready to burn".
- Everything else that the page shows, and its saving, Undo and use in two tabs.

The default drying rates are plausible guesses for Finland, and haven't been checked against real wood. Trust a meter over them.

## What it decides where the brief is silent

- **Amounts** are stacked cubic metres, and a basket is 50 litres. Species are taken to give the same heat.
- **Drying.** Fresh wood starts at 45 to 55% and tends toward 14%, by a daily share that depends on its species, length and shelter and on the month. It's dry at 20%, unless you change that. The estimate starts again from each reading, and never has wood getting wetter.
- **A reading** belongs only to the batch that it's entered on. If it's dated before a split, enter it on both halves, or the other can be recommended though the wood was measured wet. A split or restacking that takes only part of a batch can't be dated before that batch's last reading, since the book can't know which part was measured. A whole batch can move on such a date, with its readings.
- **A pile** is judged by its longest log and its wettest batch, and leaves the book when it's empty. The forecast burns its oldest batch first, or the first listed of equals. As soon as a batch is gone, even within a day, the forecast and Look ahead's flags judge the pile's length and age by what's left. They follow that order even where another would leave less lacking.
- **A split** suggests the pile's name with the lowest number from 2 up that gives a name no pile has, letter for letter. You may type any name, even one that's taken.
- **Burn next** is the oldest suitable pile, except that wood which fewer stoves can take goes first. A stove's chosen pile goes before both.
- **Typical use** is each stove's average for a recorded day, for winter (October to April) and for summer. A day when it wasn't lit counts too. Until it has seven recorded days in a season, the missing ones count at your guess, and its card says so. A recorded visit that spans both seasons teaches the one that its middle is in, and a planned one counts each day in its own. If the sauna's winter use is nothing, there's no verdict.
- **A record** suggests the pile that Burn next gives for the visit's first day, or else for its last, going by what's in the piles now. It suggests none if the visit ended over 30 days ago.
- **Expected visits** are the planned ones, topped up so that each month is as busy as it was a year before. That errs high when a holiday moves to another month, and can be switched off. A month gets no more usual days than it has dates, from today on, that no visit covers. A past visit counts as still to come until it's recorded.
- **When wood is wanted.** Each day of a planned visit wants its wood on that day, and unrecorded days that are past want theirs today. The usual days have no dates, so they want theirs on the 1st, or today in this month. Days that want their wood on one date are served one at a time, the earliest visit's first and the usual ones last. The sauna is served first within each day, so stoves that share a pile all burn from it until it's gone.
- **Next winter** is the first that hasn't begun. The verdict counts only wood that's already stacked. It speaks of that winter alone.
- **The headline** is that verdict, unless the sauna lacks wood between today and that winter. Then it warns of that, and the line under it gives the month of the first shortage, and the verdict if there is one. What the cottage lacks never changes it. From 1 October to 31 December it names the winter, as in "winter 2028–29".
- **Wood isn't kept back for the sauna.** The cottage may burn in July what the sauna then lacks in December.
- **The spring cut** covers two winters, unless you change that, and is rounded up to 0.1 m³ for each stove. What's needed before new wood could dry is listed as wood to buy. From June on, it's next spring's cut.
- **Removing a recorded visit** doesn't put its wood back, though undoing the record does. Removing a stove drops what it burned from the figures.

## Limits

- **The estimate stops five years after a batch's last move, reading or sawing.** That matters only with slower rates or a lower limit than the usual ones. With "Uncovered" at 15%, birch from April 2020 shows as "Not drying", but a restacking restarts the estimate, which then finds that it's been dry since April 2025. A sawing fills in the years between in the same way, and that's the one case in which it changes the estimate for earlier days.
- **A recorded visit's baskets can't be edited** once Undo is gone. Remove the visit, enter it again and correct the pile. Otherwise its wood is taken twice, and the form doesn't warn of that.
- **A sawing can't be taken back or redated** once Undo is gone. Correct mends only the present length.
- **With a chosen pile, cutting or buying as advised may not be enough.** The amounts are what the forecast lacks. But a stove may burn its new wood before a pile that another has chosen, and the other then takes more of that pile. That can happen with three sizes of stove, or with two if the wood that you buy is older than the chosen pile. What's still lacking shows once the new wood is in the book. The spring cut's card says so whenever a stove has a chosen pile and there's anything to buy or cut.
- **The same can happen with a pile of mixed lengths, though no pile is chosen,** and then the card doesn't say so. Wood that you buy may be burned before that pile's long logs, which keeps a smaller stove from the short ones under them for longer.
- **The spring cut considers only birch at the stove's longest log.** It can say to buy wood where shorter logs would dry in time, and the headline's "will be dry in time" doesn't say that it means birch.
- **With two stoves in the sauna, the headline can say that new wood won't be dry in time when it will.** It goes by both stoves' logs, even if only one lacks wood. The spring cut's card has each stove's own date.
- **A recorded stay across two seasons teaches only the one that its middle is in.** Its summer days can make the winter rate too low, and so give a false "enough". Enter it as two visits.
- **Visits on the same dates count as separate days.** If two families each record the same week, the learned rate can be halved, with no warning.
- **Two piles with one name look alike under "Use up first",** so rename one.
- **Two batches can have the same description** in a job and in Split, even if only one was measured wet.
- **A number that's refused gets only "This isn't valid.",** with no hint of the range or the form that's wanted.
- **A sawing whose year is badly mistyped, such as 3027, is refused without a word.** The form stays open, and nothing changes.
- **Jobs are found one at a time,** so none is suggested where only two together would help.
- **A pile's first shelter can't be edited.** Mend a wrong one by a restacking dated to the stacking day, before the wood is moved or sawn. After that the stacking day can't be made later, and making it earlier brings the old shelter back for the days added.

## The code

In site/src, rules/ has the types and plain functions, state.stet the saved book, and screens/, forms/ and pictures/ the views. Each file's tests are beside it.

It uses Stet's look, data table, dialogs, menus, toasts, tooltips, icons, undo and file button. It leaves out tabs, since each screen has an address, and the combobox, since a cottage's piles fit in a plain list. The charts are drawn by hand, as there's no part for them.
