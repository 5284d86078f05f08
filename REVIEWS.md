# Reviews

## 9 January 2027, at 21f5f2f

It found one small bug, and six cases for the owner to decide. No data was lost, and nothing panicked.

Unless a case says otherwise, today is 1 March 2027, the rates are the usual ones, the usual days are switched off, and the wood is birch in the woodshed. Kiuas heats the sauna and takes 50 cm, and Range heats the cottage and takes 33 cm. Each has a guess of 2 baskets a winter day and 1 a summer day.

### Bugs

**1. A sawing whose year is badly mistyped is refused without a word.**

- Input: open Saw on a pile of 50 cm logs, type 33 as the length and 1 March 3027 as the date, and press "Saw the wood".
- Right answer: "The date can't be in the future.", as it says for 2072 or 2243. The ticket on sawing (c98fd85) says that a date in the future is refused "with the reason".
- What it did: nothing. The form stays open with no message, and the date field counts as valid. It's the same for 2244 and 2272. The book isn't changed.

### For the owner to decide

Each follows from a rule or a gap that README.md gives, and each was seen on the page. The first three say "The sauna has enough for next winter" when it doesn't.

1. **In the usual days, the sauna takes a whole month's wood before the cottage takes any.** Switch the usual days on, as they are in a new book. Shore has 0.70 m³ at 33 cm from 1 April 2025. Seven days are recorded from 20 December 2026, with 14 baskets for each stove. The page says that the sauna has enough, and that the cottage is 0.70 m³ short. Plan those same seven days from 20 December 2027, and the sauna is 0.30 m³ short, as it would be on any seven days. Two rules meet here: the usual days want their wood on the 1st, and the sauna is served first within a day. Should the stoves share a pile through the usual days, as they do through planned ones?
2. **A visit that's recorded over 30 days late gives its wood back.** Kiuas is the only stove, and Shore has 1 m³ at 33 cm from 1 April 2025. Seven days from 20 December 2026 aren't recorded yet, and seven are planned from 20 December 2027, so the sauna is 0.40 m³ short. Follow the overview's reminder, type 14 baskets and press Record. "From" began as "Wood that isn't in the book", so Shore still has 1 m³, the sauna has enough, and there's nothing to cut. Should the form suggest a pile, or ask for one, when the forecast has been counting that visit?
3. **A stay across two seasons teaches a winter rate that's too low.** Kiuas is the only stove, Shore has 1.10 m³ at 33 cm from 1 April 2025, and 14 days are planned from 20 December 2027, so the sauna is 0.30 m³ short. Record 30 days from 17 September 2026 with 46 baskets, which is just the guess for 14 summer days and 16 winter ones. All 30 count as winter, the need falls from 1.40 to 1.08 m³, and the sauna has enough. Should such a record be divided between the seasons?
4. **With a chosen pile, buying or cutting as advised may not be enough, and the advice doesn't say so.** README.md gave this only for cutting with three sizes of stove, but buying needs just two. Shed has 2 m³ at 50 cm from 1 April 2024, and Shore has 1.40 m³ at 33 cm from 1 April 2025. Kiuas has chosen Shore, and ten days are planned from 6 March 2027. The page says to buy 0.30 m³ for Range. Add 0.30 m³ at 33 cm from 1 April 2024, and it says to buy 0.20 m³ more. With three sizes it can be the sauna that's left short: cutting the advised 0.30 m³ left it 0.10 m³ short. Should the amounts be what it takes to end the shortage?
5. **A split that's dated before a reading gives that reading to both halves.** Shore has 2 m³ at 33 cm from 1 April 2026, and was measured at 18% on 1 February 2027. Split half of it into an uncovered pile, dated 15 April 2026. That half had stood elsewhere for nine months when Shore was measured, but it gets the reading and is "Ready to burn". Without the reading it's at about 26%, and dry on 18 July 2027. Saw refuses such a date. Should Split and Restack refuse it too, or ask which wood was measured?
6. **Two piles with one name look alike under "Use up first".** Restack part of Shore under the name that it suggests, and the list has "Shore" twice, so it's easy to choose the wrong one. Should the list give more than the name?

### What was tried

All of this was in Chromium or the page tests' browser, and was sound apart from the above.

- 323 drawn books in the built page, against a model written for this review. They had up to 4 stoves, choices, readings, moves, sawings and usual days, on days across two years that included 31 May, 1 June, 30 September, 1 October and 29 February. Burn next, the headline and the totals to cut and buy all agreed. 331 suggested jobs were saved through their forms, and each kept the wood and left what it promised.
- Backups that were cut short, empty, doubled, opened twice, or had a choice that names no pile. Replacing the book, and getting it back with Undo.
- A second tab changing the book under an open stove's form, whether or not the first had heard of it. Full storage with Undo, midnight, and Back from one pile to another with a form open.
- Double clicks on Save, Remove and "Move the wood" at six window sizes, sliders by keyboard, the tape measure, and removing the only visit on a table's last page.
- Names of 40 letters, and with markup and emoji, on a phone's screen.
- 100 piles of three 1,000 m³ batches, some from 1980, with 4 stoves and 200 visits. The overview opened in about two seconds.
