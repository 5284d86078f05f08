# Reviews

## 9 January 2027, at 21f5f2f

It found one small bug, and six cases for the owner to decide. No data was lost, and nothing panicked.

Unless a case says otherwise, today is 1 March 2027, the rates are the usual ones, the usual days are switched off, and the wood is birch in the woodshed. Kiuas heats the sauna and takes 50 cm, and Range heats the cottage and takes 33 cm. Each has a guess of 2 baskets a winter day and 1 a summer day.

### Bugs

**1. A sawing whose year is badly mistyped is refused without a word.**

- Input: open Saw on a pile of 50 cm logs, type 33 as the length and 1 March 3027 as the date, and press "Saw the wood".
- Right answer: "The date can't be in the future.", as it says for 2072 or 2243. The ticket on sawing (c98fd85) says that a date in the future is refused "with the reason".
- What it did: nothing. The form stays open with no message, and the date field counts as valid. It's the same for 2244 and 2272. The book isn't changed.

### For the owner to decide

Each follows from a rule or a gap that README.md gives, and each was seen on the page. The first three say "The sauna has enough for next winter" when it doesn't.

1. **In the usual days, the sauna takes a whole month's wood before the cottage takes any.** Switch the usual days on, as they are in a new book. Shore has 0.70 m³ at 33 cm from 1 April 2025. Seven days are recorded from 20 December 2026, with 14 baskets for each stove. The page says that the sauna has enough, and that the cottage is 0.70 m³ short. Plan those same seven days from 20 December 2027, and the sauna is 0.30 m³ short, as it would be on any seven days. Two rules meet here: the usual days want their wood on the 1st, and the sauna is served first within a day. Should the stoves share a pile through the usual days, as they do through planned ones?
2. **A visit that's recorded over 30 days late gives its wood back.** Kiuas is the only stove, and Shore has 1 m³ at 33 cm from 1 April 2025. Seven days from 20 December 2026 aren't recorded yet, and seven are planned from 20 December 2027, so the sauna is 0.40 m³ short. Follow the overview's reminder, type 14 baskets and press Record. "From" began as "Wood that isn't in the book", so Shore still has 1 m³, the sauna has enough, and there's nothing to cut. Should the form suggest a pile, or ask for one, when the forecast has been counting that visit?
3. **A stay across two seasons teaches a winter rate that's too low.** Kiuas is the only stove, Shore has 1.10 m³ at 33 cm from 1 April 2025, and 14 days are planned from 20 December 2027, so the sauna is 0.30 m³ short. Record 30 days from 17 September 2026 with 46 baskets, which is just the guess for 14 summer days and 16 winter ones. All 30 count as winter, the need falls from 1.40 to 1.08 m³, and the sauna has enough. Should such a record be divided between the seasons?
4. **With a chosen pile, buying or cutting as advised may not be enough, and the advice doesn't say so.** README.md gave this only for cutting with three sizes of stove, but buying needs just two. Shed has 2 m³ at 50 cm from 1 April 2024, and Shore has 1.40 m³ at 33 cm from 1 April 2025. Kiuas has chosen Shore, and ten days are planned from 6 March 2027. The page says to buy 0.30 m³ for Range. Add 0.30 m³ at 33 cm from 1 April 2024, and it says to buy 0.20 m³ more. With three sizes it can be the sauna that's left short: cutting the advised 0.30 m³ left it 0.10 m³ short. Should the amounts be what it takes to end the shortage?
5. **A split that's dated before a reading gives that reading to both halves.** Shore has 2 m³ at 33 cm from 1 April 2026, and was measured at 18% on 1 February 2027. Split half of it into an uncovered pile, dated 15 April 2026. That half had stood elsewhere for nine months when Shore was measured, but it gets the reading and is "Ready to burn". Without the reading it's at about 26%, and dry on 18 July 2027. Saw refuses such a date. Should Split and Restack refuse it too, or ask which wood was measured?
6. **Two piles with one name look alike under "Use up first".** Restack part of Shore under the name that it suggests, and the list has "Shore" twice, so it's easy to choose the wrong one. Should the list give more than the name?

### What was tried

All of this was in Chromium or the page tests' browser, and was sound apart from the above.

- 323 drawn books in the built page, against a model written for this review. They had up to 4 stoves, choices, readings, moves, sawings and usual days, on days across two years that included 31 May, 1 June, 30 September, 1 October and 29 February. Burn next, the headline and the totals to cut and buy all agreed. 331 suggested jobs were saved through their forms, and each kept the wood and left what it promised.
- Backups that were cut short, empty, doubled, opened twice, or had a choice that names no pile. Replacing the book, and getting it back with Undo.
- A second tab changing the book under an open stove's form, whether or not the first had heard of it. Full storage with Undo, midnight, and Back from one pile to another with a form open.
- Double clicks on Save, Remove and "Move the wood" at six window sizes, sliders by keyboard, the tape measure, and removing the only visit on a table's last page.
- Names of 40 letters, and with markup and emoji, on a phone's screen.
- 100 piles of three 1,000 m³ batches, some from 1980, with 4 stoves and 200 visits. The overview opened in about two seconds.

## 9 January 2027, second review, at fca74c2

It looked where the first didn't, above all at piles of several batches as they're burned. It found five bugs, of which the first two give a false "The sauna has enough for next winter", and six cases for the owner. Nothing panicked. The first review's bug and cases weren't tried again, and the code hasn't changed since.

The date, rates, wood and stoves are as in the first review. Kiuas is the only stove unless a case names another. Everything was seen in the released page, in Chromium.

### Bugs

**1. A record takes logs that the stove can't burn, and the book then recommends the ones that are too long.**

- Input: Shore has 1 m³ at 100 cm from 1 April 2024. Saw half of it to 33 cm on 19 February 2027, to "This pile". Five days are planned from 20 December 2027. Record five days from 20 February 2027, with 10 baskets for Kiuas, and choose Shore under "From".
- Right answer: the 0.50 m³ of metre logs is left, Burn next has nothing, and the sauna is 0.50 m³ short. Kiuas takes 50 cm, so it burned the sawn half. The halves are the same age, so "oldest wood first" doesn't call for the long one. A refusal, or a question, would do too.
- What it did: it took all the metre logs, with no warning, and kept the 33 cm wood that had been burned. Shore is "Ready to burn", Burn next gives it to Kiuas, "The sauna has enough for next winter", and there's nothing to cut. In the yard there are only metre logs, and SPEC.md says that wood is never recommended for a stove that it's too long for.

**2. The forecast goes on judging a pile by a batch that it has already burned, so following Burn next doesn't give what it forecast.**

- Input: Kiuas and Range. Shore has 0.70 m³ at 50 cm from 1 April 2024, and 0.70 m³ at 33 cm from 1 April 2025. Porch has 0.70 m³ at 33 cm from 1 May 2025. Seven days are planned from 6 March 2027, and seven from 20 December 2027.
- Right answer: the sauna is 0.30 m³ short, and the cottage 0.40 m³. By README.md, a pile's oldest batch burns first, and a pile counts for a day when all of it fits and is dry. So March takes Shore's 50 cm logs, and in December both stoves burn the rest.
- What it did: "The sauna has enough for next winter", and the cottage is 0.70 m³ short. Look ahead to 13 March gives Range no pile. On 13 March, record just what was forecast, which is 14 baskets for each stove from the suggested piles. The headline turns to "The sauna is 0.30 m³ short for next winter", and Burn next sends Range to Shore.
- It errs the other way too. With 1.40 m³ in Shore's 33 cm batch, the page says to cut 0.70 m³ and suggests a sawing. After the same record there's nothing to cut, and no job.
- It's the same with a pile's age. Shore has 0.20 m³ from 1 April 2023 and 1 m³ from 1 April 2025, Porch has 1 m³ from 1 April 2024, all at 33 cm, and two days are planned from 6 March 2027. Look ahead to 8 March has Kiuas's flag on Shore. Record the 4 baskets on that day, and Burn next gives Porch.

**3. The usual days can make more days than the month has left, and the page says to buy wood for them.**

- Input: today is 27 December 2027, and the usual days are on. Shore has 0.50 m³ at 33 cm from 1 April 2025. 14 days are recorded from 18 December 2026, with 28 baskets. Five days are planned from 27 December 2027.
- Right answer: nothing to buy. December has five days left, all are planned, and Shore covers them. README.md tops a month up, but a test is named "this month has no more usual days than it has days left".
- What it did: the month's table has 10 "Days there" for December 2027. The headline is "The sauna runs 0.50 m³ short before winter 2028–29", and the page says "Buy 0.50 m³ of dry wood."

**4. With two stoves in the sauna, the headline can say that new wood won't be dry in time when it will.**

- Input: Kiuas, and a smoke sauna's stove that heats the sauna, takes 100 cm, and has guesses of 0 baskets a winter day and 2 a summer day. Shore has 0.30 m³ at 33 cm from 1 April 2025, and seven days are planned from 20 December 2027.
- Right answer: "Wood that's in the shed by 1 Apr 2027 will be dry in time." Only Kiuas lacks wood.
- What it did: "Wood from the next cutting won't be dry by December 2027." On the same screen, the spring cut has 0.40 m³ for Kiuas, "dry by 19 Sep 2027", and nothing to buy.

**5. A number that's refused gets only "This isn't valid."** This one is small, and nothing wrong is saved.

- Input: in a new pile, give 250 as the log length, or 2000 as the amount. Or give 400 days for a visit, a reading of 90, or 2.25 baskets. In a browser that's set to English, a decimal comma does it too, as in 1,5.
- Right answer: the sentence that the program has for that field, such as "Give a length from 10 to 200 cm." or "Give from 0 to 1000 baskets, such as 2.5."
- What it did: "This isn't valid." each time, with no hint of the range or the form that's wanted.

### For the owner to decide

1. **"Also from another pile" begins on no pile.** Shore has 0.20 m³ from 1 April 2024 and Porch has 1 m³ from 1 April 2025, both at 33 cm. Seven days from 20 February 2027 aren't recorded yet, and seven are planned from 20 December 2027, so the sauna is 0.20 m³ short. Record 4 baskets from Shore, press "Also from another pile", type 10 and press Record. That line began as "Wood that isn't in the book", so Porch keeps its 1 m³, and the sauna has enough. Should it begin on the next pile in the burning order, or ask for one?
2. **"Oldest wood first" can remove a batch that was measured wet.** Shore has 0.50 m³ from 1 April 2025, measured at 30% on 1 February 2027, and 0.50 m³ of dry wood from 15 April 2025, both at 33 cm. Burn the dry batch, and record its 10 baskets from Shore. The wet batch and its reading leave the book, and Burn next gives Shore, where only the wet wood really is. This is like bug 1, but follows README.md's rule. Should a record pass over wood that wasn't dry, or ask which batch it was?
3. **Visits on the same dates count as separate days.** Two families each enter seven days from 20 December 2026. One records the week's 14 baskets, and the other records 0. Shore has 0.40 m³ at 33 cm from 1 April 2025, and seven days are planned from 20 December 2027. The need is 0.35 m³ and not 0.70, so the sauna has enough. Should a shared day count once, or the form warn of an overlap?
4. **The spring cut thinks only of birch at the stove's longest log.** On 25 April 2027, with no piles and seven days planned from 20 December, the page says "Wood from the next cutting won't be dry by December 2027", to cut nothing, and to buy 0.70 m³. But birch that's stacked that day at 33 cm is dry on 27 September, and is enough. On 1 April the headline's line says that wood in the shed that day "will be dry in time", and only the cut's card mentions birch. Aspen at 50 cm isn't dry until 8 April 2028. Should the cut offer a shorter length, and the line say which wood it means?
5. **Two batches can have the same description.** Shore has 1.40 m³ at 33 cm from 1 April 2025, and seven days are planned from 6 March 2027. Split it in half, measure the new half at 30%, and restack that onto Shore. The next job says to take "the 33 cm birch stacked 1 Apr 2025", which is either half, and Split has two fields with that label, each "of 0.70 m³". Should they say which one is wet?
6. **Mending a record as README.md says takes its wood twice.** Shore has 1.40 m³. Record 10 baskets for five days from 20 February 2027, remove the visit, and enter it again with 12. The form suggests Shore again, and leaves 0.30 m³ where there's 0.80. README.md does say to correct the pile, but the form doesn't. Should Remove offer to put the wood back?

### What was tried

These were sound, apart from the above.

- 200 drawn books with odd rates (speeds from 0 to 200%, and limits from 15 to 30%), readings from 1 to 80%, logs of 10 and 200 cm, batches of 5 litres and stays of 366 days. Every pile's dry date agreed with a separate model, and Burn next gave a suitable pile just when there was one.
- A browser that's set to Finnish, which reads 1,5 and 18,5 rightly, and asks about 1,500. Mistyped numbers in the optional fields of Split, a record and the tape measure stop the form, and aren't taken for blanks.
- Either side of midnight on 1 October in Helsinki, a book with tomorrow's wood in a zone to the west, and the example changing at midnight under an open form.
- Losing the network once the page has loaded, and a book that was saved before there were sawings.
- Sorting 30 recorded visits, and sawing a pile of 12 batches on a phone's screen.
- The search for a job, with 30 piles of three batches and 4 stoves, for 110 weekends and for three whole years at the cottage. The overview opened in under a second.
