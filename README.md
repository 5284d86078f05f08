# Cottage Firewood Book

This is a web page for a family that heats its sauna and cottage with its own wood. You write down your stoves, woodpiles and visits. It tells you when each pile will be dry, which one to burn next, whether the sauna will have enough next winter, how much to cut in spring, and what job in the yard would help. There's no server, and the book is kept in your browser.

## Running it

With Stet installed, type `stet run` in this folder, and open http://127.0.0.1:8080. Stet's pages are experimental, and this one has been tried only in Chromium.

It opens on an example cottage, where you can drag **Look ahead** to watch the piles dry and burn.

## An example

This assumes that today is 1 March 2027. The verdict is the same on any day from 1 January to 30 September 2027. Leave the fields that aren't named as they are.

1. Press **Start my own book**, which gives you an empty one.
2. Under **Stoves**, press **Add a stove**. Name it Kiuas, and give 50 cm as its longest log, 2 baskets a winter day and 1 a summer day. Press **Save**.
3. Under **Woodpiles**, press **Add a pile**. Name it Shore, and give 1 April 2025 as its date and 1 m³ as its amount. It's birch at 33 cm in the woodshed. Press **Add the pile**.
4. Under **Visits**, press **Add a visit**. Call it Christmas, and give 20 December 2027 as its first day and 7 days. Press **Save**.
5. Go to **Overview**, which says:

> **The sauna has enough for next winter**
>
> All 0.70 m³ that it needs is stacked, and will be dry in time.

That's seven days at two baskets, and a basket is 50 litres. Burn next gives Shore. The book expects you the Christmas after too, so it says to cut 0.40 m³ this spring.

## How the book works

Wood is never recommended for a stove that it's too long for, or before its estimated dry date. Amounts are stacked cubic metres, all species are taken to give the same heat, and winter is October to April.

### Piles and drying

A pile is made of batches, each of which is wood that was stacked at one time. It's judged by its longest log and its wettest batch, and leaves the book when it's empty.

- Fresh wood starts at 45 to 55% moisture and tends toward 14%. Each day it loses a share that depends on the month, its species, and the length and shelter that it had then. The estimate never has wood getting wetter.
- Wood is dry at 20%. Its dry date is the first day from which no estimate or reading is over that limit.
- You can change the limit and the rates in **Settings**. The usual rates are plausible guesses for Finland, and haven't been checked against real wood, so trust a meter over them.
- A moisture reading overrides the estimate for its date, and the estimate goes on from there. It belongs only to the batch that it's entered on. If you enter one that's dated before a split, enter it on both halves, or the other can be recommended though the wood was measured wet.
- **Correct** keeps a batch's readings, moves and sawings, and can't put its stacking after any of them. The length has to stay under what it was before the last sawing.

### Splitting, restacking and sawing

**Split**, **Restack** and **Saw** are on a pile's page, and each takes just the amount that you give from each batch.

- The wood arrives with its species, stacking date, readings, moves and sawings, and none is lost. It keeps its estimate up to and including that day. Batches are joined only if they differ in nothing but size.
- A move changes only the wood's shelter, and a sawing only its length and shelter. A new shelter replaces any that was noted for the same day.
- Split and Saw begin with half of each batch going to a new pile. They suggest the pile's name with the lowest number from 2 up that gives a name no pile has, letter for letter. You may type any name, even one that's taken.
- For a sawing, you type the length of the longest piece, and offcuts count as wood. Sawn wood may stay in its pile, fits a stove by its present length, and can be sawn again, even on the same day.
- All three are refused if they take no wood or more than there is, or are dated in the future or before that wood was stacked, last changed its shelter or was last sawn.
- A move is also refused if it has no other pile to go to, or takes part of a batch and is dated before that batch's last reading. The book couldn't know which part was measured. A whole batch can move on such a date, with its readings.
- A sawing is also refused if it's dated before that wood was last measured, or if the length is under 10 cm or isn't shorter than every batch that it takes from.

### Burn next

Of the piles that fit a stove and are dry, Burn next gives the stove's chosen pile, and says so. Otherwise it gives the wood that the fewest stoves can take, and then the oldest. Look ahead and the forecast follow the same order, even where another would leave less to buy or cut.

You choose a pile under **Use up first** in the stove's form, which lists every pile as Woodpiles does, and begins as "No pile". The stove's card names the choice.

- Each stove has its own choice, and two may choose the same pile. A choice doesn't keep the pile from the other stoves or change their order, and changes no pile, visit or other stove.
- The choice stays with the pile when it's renamed, and when wood is added or taken. It never passes to another pile, even one that gets all the wood or has the same name.
- When the pile leaves the book, even by being restacked or sawn whole into a new one, the stove is back to "No pile". One Undo brings back both.

### Recording a visit

Once a visit is over, record the baskets that each stove burned, and they come off the piles.

- The form suggests the pile that Burn next gives for the visit's first day, or else for its last, going by what's in the piles now. It suggests none if the visit ended over 30 days ago.
- Where it suggests none, "From" begins as "Choose a pile", or as "Wood that isn't in the book" if the book has no piles. A line with more than 0 baskets is refused until you choose, and the refusal names the first such stove.
- A record takes only batches that fit the stove. Those that were dry by the visit's last day go first, and then the others, each from the oldest on. Stoves that take shorter logs get theirs first.
- It's refused if a pile has too little wood, or enough but too little that fits a stove, which it then names. It's also refused if a stove is over 1,000 baskets or has left the book, or if the visit isn't over or has been recorded already.
- Removing a recorded visit doesn't put its wood back, though undoing the record does. Removing a stove drops what it burned from the figures.

A stove's typical use is its average for a recorded day, for winter and for summer, rounded up to a litre. A day when it wasn't lit counts too. Until it has seven recorded days in a season, the missing ones count at your guess, and its card says so.

### The forecast

The forecast burns each stove's typical use for each day that you're expected, with each day in its own season.

- Each day of a planned visit wants its wood on that day. A past visit counts until it's recorded, and its past days want theirs today.
- The book adds usual days, so that each month is as busy as it was a year before. That errs high when a holiday moves to another month, and you can switch it off in Settings. A month gets no more usual days than it has dates, from today on, that no visit covers. They want their wood on the 1st, or today in this month.
- Days that want their wood on one date are served one at a time, the earliest visit's first and the usual ones last. The sauna is served first within each day, so stoves that share a pile all burn from it until it's gone.
- Wood isn't kept back for the sauna. The cottage may burn in July what the sauna then lacks in December.
- A pile's oldest batch burns first, or the first listed of equals. As soon as a batch is gone, even within a day, the pile's length and age are those of what's left, and the stove picks again. Look ahead's flags do the same.

### The headline and the spring cut

- Next winter is the first that hasn't begun. Its verdict is about that winter alone, and counts only wood that's already stacked. If the sauna's winter use is nothing, there's no verdict.
- The headline is that verdict, unless the sauna lacks wood between today and that winter. Then it warns of all that's lacking until then, and the line under it gives the month of the first shortage, and any verdict. What the cottage lacks never changes it. From 1 October to 31 December it names the winter, as in "winter 2028–29".
- The spring cut covers two winters, unless you change that in Settings, and from June on it's next spring's cut. What a stove lacks before new birch could dry is listed to buy, and the rest to cut. Each is rounded up to 0.1 m³ for each stove.

### The next job

When a job in the yard would help, the overview suggests one. A job takes wood from one batch to a new pile in the woodshed, today. Its button opens the form filled in, and the other answers don't count it until that's saved.

- For each stove that lacks wood, each batch is considered, sawn to that stove's longest log if it's longer. The amounts considered are what that stove has to buy, if any, and all that it lacks. Each is rounded up to 0.1 m³, but is no more than the batch has.
- A job helps if, over all the stoves and before rounding, it leaves less to buy, or as much to buy and less to cut. It's never suggested if, between today and the end of next winter, the sauna would then lack more in all, or first run short sooner.
- The one suggested leaves the least to buy. Ties go to the least to cut, the least wood handled, the oldest wood, the longest logs afterward, and then the pile and batch listed first.
- It promises the totals to buy and cut afterward, adding up each stove's rounded amount. The form takes the job's exact amount, even if that leaves a few litres of the batch behind.

### Undo and backups

Undo takes back the last 100 changes, until the page is reloaded or another tab changes the book. Settings has a backup to save or open.

A saved book or a backup is refused if a number is out of range, a reading, a move or a sawing is older than its wood, the sawings are out of order or don't shorten it, a pile is empty, or an id could be given twice. A choice of a pile that isn't in the book opens as "No pile".

## Limits

These can make an answer wrong:

- **A recorded visit across two seasons teaches only the one that its middle is in.** Its summer days can make the winter rate too low, and so give a false "enough". Enter it as two visits.
- **Visits on the same dates count as separate days.** If two families each record the same week, the learned rate can be halved, with no warning.
- **With a chosen pile, cutting or buying as advised may not be enough.** A stove may burn its new wood before a pile that another has chosen, and the other then takes more of that pile. That can happen with three sizes of stove, or with two if the wood that you buy is older than the chosen pile. What's still lacking shows once the new wood is in the book. The spring cut's card warns of this just when a stove has a chosen pile and there's anything to buy or cut.
- **A pile of mixed lengths can do the same, though no pile is chosen.** Wood that you buy may be burned before that pile's long logs, which keeps a smaller stove from the short ones under them for longer. That's rare, so the card doesn't warn of it.
- **The spring cut considers only birch at the stove's longest log.** It can say to buy wood where shorter logs would dry in time, and the headline's "will be dry in time" doesn't say that it means birch.
- **With two stoves in the sauna, the headline can say that new wood won't be dry in time when it will.** It goes by both stoves' logs, even if only one lacks wood. The spring cut's card has each stove's own date.
- **Jobs are found one at a time,** so none is suggested where only two together would help.
- **The estimate stops five years after a batch's last move, reading or sawing.** That matters only with slower rates or a lower limit than the usual ones. With "Uncovered" at 15%, birch from April 2020 shows as "Not drying", but a restacking restarts the estimate, which then finds that it's been dry since April 2025. A sawing fills in the years between in the same way, and that's the one case in which it changes the estimate for earlier days.

These are hard to mend once Undo is gone:

- **A recorded visit's baskets can't be edited.** Remove the visit, enter it again and correct the pile. Otherwise its wood is taken twice, and the form doesn't warn of that.
- **A sawing can't be taken back or redated.** Correct mends only the present length.
- **A pile's first shelter can't be edited.** Mend a wrong one by a restacking dated to the stacking day, before the wood is moved or sawn. After that the stacking day can't be made later, and making it earlier brings the old shelter back for the days added.

These can be confusing:

- **Two piles with one name look alike under "Use up first",** so rename one.
- **Two batches can have the same description** in a job and in Split, even if only one was measured wet.
- **A number that's refused gets only "This isn't valid.",** with no hint of the range or the form that's wanted. In a browser that's set to English, that includes a decimal comma.
- **A sawing whose year is badly mistyped, such as 3027, is refused without a word.** The form stays open, and nothing changes.

## What's proved, and what's only tested

A proof covers every input to a function in site/src/rules, and a test only the cases that it tries. No proof covers what a screen passes to those functions or draws from their answers, or a call that panics, as one would on a sum too large for 64 bits. The proofs about drying stop where the estimate does. "Enough" and "short" are about the forecast, which may not be what happens.

### Proved

- **Burn next** gives only a pile whose every batch fits and is dry. It gives one if any will do, and in its order.
- **A choice** changes nothing else when it's made or ended, and no book opens with one that names no pile.
- **The estimate** follows each reading, and otherwise the day before, and the dry date follows from it. Noting or removing a reading changes nothing else, and a correction keeps its rules.
- **Moves and sawings** preserve the amount of wood, its age and its drying, and change only what's listed above. They leave other piles alone, are refused only for the reasons given, and then change nothing. The suggested name is proved too. Only the form refuses a move that's dated in the future.
- **A record** takes from each pile just what you say, never takes logs that are too long, and notes each stove's total. What's left keeps its history, and nothing else changes, except that a choice ends with an emptied pile. It's refused only for the reasons given, and then changes nothing. Each stove's take from a pile is in the order given.
- **The pile that's suggested for a record** fits and was dry by the last day, and one is found if any will do. It's the chosen pile if that would do on the first day. The rules for a line with no suggestion are proved too.
- **Adding, changing or removing a pile,** or saving a stove or a visit, leaves the others alone.
- **Typical use** is the average described.
- **The forecast** keeps the rules on planned days, the limit on usual days and the sauna's first turn. It always burns what Burn next would from the wood then left. So no pile gives more than it has, a stove burns nothing else while its chosen pile will do, and a stove goes short only once every pile that it may burn is used up.
- **"Enough"** means that the sauna needs some wood, and that the forecast found all of it in the book's own piles. "Short" is the need less what was found. The need is the sauna stoves' typical use for the expected days, which include every planned day of that winter, at the winter rate.
- **The headline** warns just when it should, with the right amount and first day. So it never says "enough" while the forecast leaves the sauna lacking on any day to the end of next winter.
- **All that a stove lacks** in the forecast is listed to cut or to buy, by new birch's dry date. It isn't proved that getting those amounts ends the shortage (see Limits).
- **A job** promises just the totals that the forecast gives once it's done, on the same day.

### Checked on every call

Before a job is suggested, it's done in a copy of the book. That checks that the book accepts it, that it helps, and that it spares the sauna. It's proved that no job is suggested without passing that check. A saved book or a backup is checked each time that it's opened.

### Only tested

Every other rule is only tested. These matter most:

- **The daily share of drying,** which the proofs take as given, is compared with dates that were worked out separately.
- **The calendar** is tested by examples: which months are winter, which season a visit teaches, and the dates of the spring cut.
- **The number of usual days, and their dates,** are compared with a count by the day. Besides the limit, the proof says only that they take no planned day away, and that there are none when they're switched off.
- **A whole record** is compared with taking a litre at a time. Only that shows that it goes by the visit's last day, that small stoves go first, and which stove a refusal names. The order in which piles that aren't chosen are suggested is tested by examples.
- **The forecast and Look ahead's flags** are compared with asking Burn next for each litre in a real yard, since the proof judges a part-burned pile by the whole pile's dry date. That also tests each stove's own part of its room's need, where the proof is of the room's total. With no pile chosen and one batch to a pile, a test finds that no other order would leave less lacking over all the stoves.
- **Cutting as advised** leaves no more lacking than there was to buy, in a test with two stoves and one batch to a pile. The month in which a winter's or a stove's shortage begins, the stock by month and the cut's rounded totals are tested by examples.
- **The search for the best job** is compared with doing every job in a copy of the book, with and without chosen piles. Page tests show that its form records that same job.
- **Random changes to a book** show that it can always be opened again, and that a choice stays with its pile, ends when the pile leaves and never passes to another.
- **The screens and forms** are tested for what they show, for changing the thing that they were opened for, and for asking the rules about the right day and rates. So are saving, Undo and use in two tabs.

## The code

    stet test     # runs the tests, most page tests in Chromium
    stet prove    # proves the claims
    stet release  # writes the site to site/dist

To host it, serve site/dist at the top of a site, with index.html as the answer for any other path.

In site/src, state.stet holds the saved book, words.stet puts amounts and refusals into words, and screens/, forms/ and pictures/ have the views. The types, plain functions and claims are in rules/:

| Files | What they cover |
|-|-|
| book, example, source, refusal | The book that's saved, its example, a record of a visit, and why a change is refused |
| days, stove, visit | The calendar, stoves, visits and typical use |
| wood, rates, drying | A batch, its history and its moisture |
| pile, yard, order | The piles, the order in which their batches burn, and restacking and sawing as a whole |
| dividing, moving, sawing, burning | Taking litres off a pile's batches, and then stacking, sawing or burning them |
| stock, advice | A pile summed up, and which one to burn next |
| demand, forecast, outlook | The days expected, the wood that they burn, and the verdict and the cut |
| job, trial | The next job, and the quick trial that picks it |

Tests are beside the code that they test. They build their books with rules/samples.tests, and page tests share helpers.tests. app.tests follows the example above. A spec function or a slow model is kept apart from the code that it checks, and so is the quick trial from the forecast, so that one slip can't change both.

The page uses Stet's look, data table, dialogs, menus, toasts, tooltips, icons, undo and file button. It leaves out tabs, since each screen has an address, and the combobox, since a cottage's piles fit in a plain list. The charts are drawn by hand, as there's no part for them.
