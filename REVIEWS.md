# Reviews

## 2027-01-08, at ec5febf

Below, for k from 1 up, a is the remainder of 37 × k × k divided by 1009, and b is the remainder of 389 × k divided by 997, as in the ticket. `a % 21` is a's remainder when it's divided by 21.

### What I tried

I used the built page in Chromium, and scratch tests to check the roundings and to count the shapes that get extra decimals.

- Six full sheets of twelve panels: 3 pairs, 2,000 ratings, 2,000 pairs with an outlier, a perfect line, columns of two and three values, and numbers near a trillion beside billionths. I worked out every figure and quartile from the file with separate arithmetic, and checked the ticket's three rules, also after Shuffle, hiding and a reload. All held, and no sheet took over 0.6 s to open.
- A search of my own for roundings that the page says it can't make, which found the bug below.
- 35 odd pastes, the same data twice, and the page's own downloads pasted back.
- Deleting, Undo, renaming and forgetting in a second tab while the sheet was open, and full storage.
- Hidden panels as a screen reader gets them and in the print style, straight lines and a tap as doodles, Stop here, and Play all. I didn't check a printout's page breaks.

### Bug

**1. The file gets a decimal that it doesn't need, which gives the original away.**

Input: paste the heading `Quiz,Essay` and 150 pairs of `a % 21, b % 21`, which are marks out of 20 and begin `16,11`, `1,1`, `12,20`. Make Star, open the class sheet and download it. Star is a good fit, with 150 of 150 dots on the lines and 100% covered.

Right answer: whole numbers in both columns, and no note. The ticket and README.md ask for a column's own decimals wherever it can have them, which README.md takes to mean that every picture keeps its five figures and its verdict. Star can. Round its rows in Numbers by these digits, one for each row, where 0 is both down, 1 is Quiz up and Essay down, 2 is Quiz down and Essay up, and 3 is both up:

    3103032310 3333133000 3000322302 1022333030 3022113230
    3301333310 3212223322 2012111102 0023211111 2231330130
    0000222012 2203023102 1023123121 1230301213 3213210131

Those dots have the data's figures (9.65, 9.95, 5.85, 6.19 and 0.060), and `Cloud.rearranged` accepts them. `Fit.of` calls them a good fit, with 148 on the lines and 92% covered.

What it did: the sheet says "In the file, Essay needs 1 decimal, where the data has none." Every row of the original ends in `.0`, as in `A,16,11.0` and `A,1,1.0`, beside `B,18,11.3` and `B,3,0.5`. So a class can pick the real data without plotting it, which is what the ticket set out to stop.

README.md allows that the search can miss a rounding, most likely for a fit on the edge of its verdict. But this fit is perfect, and the miss isn't a rare one. I found whole numbers that work, and that the page missed, for Cat on 150 pairs of `a % 26, b % 26` and for Dolphin on 500 pairs of `a % 21, b % 21`. On 150 pairs, all eight shapes get an extra decimal with `% 21`, and six do with `% 26`, though I didn't search them all.

### For the owner to decide

These follow the rules as they're written, but could hurt a lesson.

1. **Rounding can wipe out a picture whose fit is poor.** Paste 40 ratings, `1 + a % 5, 1 + b % 5`, and make Star. The plot and the gallery show a plain star, with all 40 dots on the lines, which is a poor fit only because 69% is covered. Its panel and the file have a block of 21 whole-number spots with no star in it, and no note says so. A poor verdict can't get worse, so any rounding keeps it. README.md says that a panel may differ "a little". Should such a picture get more decimals, or a note?
2. **Ticking a picture changes the others' numbers.** On that sheet, tick a new Heart, and Star's rows go from `3,5` and `4,4` to `3.0,5.2` and `4.2,3.9`. A file that's been handed out then no longer matches the panels, and nothing warns of that.
3. **The original can still be picked from the file by eye.** With ratings from 1 to 5 and a good fit, it's the only set whose numbers all end in `.0`. With years in order beside round hundreds, it reads `1871,38900` and `1872,77800`, where Star reads `1882,58223` and `1863,68010`. And with marks out of 20, Star has a mark of -1.
4. **Some pastes are misread without a warning.** A heading of `2019,2020` becomes a dot. With tabs or semicolons, `1.200`, `950` and `2.400` can be meant as thousands, but are read as 1.2, 950 and 2.4 if no number has a comma. With semicolons, so are `1,200`, `950` and `2,400`.
5. **Long decimals are rounded as they're pasted,** so the file's original isn't always just what was pasted. A column of `9.12345678901`, `0.98765432109` and `5.5` loses its eleventh decimal, with no notice.

## 2027-01-08, second review, at 31d601b

The code hasn't changed since the review above, so its bug still stands. a and b are as they are there.

### What I tried

I looked where that review didn't, mostly by sending key presses, clipboard text and mouse moves to the built page in Chromium 156.

- Ctrl+V and Ctrl+Z on the page, in its fields and in its dialogs, which found the first bug. Thirteen more odd pastes found the second.
- Printouts of twelve panels with long names and numbers: A4, Letter on its side, and partly hidden, all from a dark screen that had been scrolled. No page that I looked at cut a panel or gave a hidden one away.
- Dolphin and Star on 55 awkward sets of 3 to 2,000 pairs, in a scratch test: outliers, long tails, columns of two values, and correlations up to 0.99. A second coaxing never bettered a verdict, so the dots didn't give up too soon. A morph's last jump was at most about 1.4 spreads, on a plot that an outlier had made about 90 spreads wide.
- The reasons given for a poor fit when numbers are near the twelve-digit limit, beside the same data in smaller numbers. I found no false one.
- Anscombe's other three sets, typed words, a stroke that ends off the plot, a scribble of 800 points on 2,000 dots, a reload just as a picture is saved, and a browser that refuses to store pictures, which gets a warning.

### Bugs

**1. Pasting onto the page puts the data in twice, so it has twice the dots and the wrong spreads.**

Input: copy these five rows, with a tab between the columns and a line break after the last row. Open the page, and press Ctrl+V without pressing Paste your own. Then press Plot them.

    1	2
    2	4
    3	5
    4	4
    5	8

Right answer: 5 dots, with the figures 3.00, 4.60, **1.58**, **2.19** and 0.866. Those are the data's, and the page gives them if the same clipboard is pasted into the dialog's field.

What it did: the dialog opened with the five rows twice over, and said "Found 10 pairs: y by x." The plot has "10 dots" and the figures 3.00, 4.60, **1.49**, **2.07** and 0.866. Each dot lies exactly on its twin, so the plot looks right, and only the count gives it away. The ticket's 150 test pairs likewise become 300 dots, with a spread of y of 14.54 and not 14.56.

Other sound data is refused when it's pasted this way:

- With the heading `Sleep`, `Score` above those rows, it says "On line 7, “Sleep” isn’t a number."
- With no line break after the last row, the two copies run together, and it says "Line 5 should have just two numbers".
- With 1,500 pairs, it says "There’s room for 2,000 pairs, and this has 3,000."

It happened every time: on a fresh page, after drawing, after making a picture, and with Shift+Insert. It takes the browser's own paste to show it. data_step.tests pastes onto the page with `tab.paste`, and hasn't caught it.

**2. A row that lacks a number becomes a made-up dot, if its other number has a space for thousands.**

Input: press Paste your own, and paste this, with tabs between the columns. The fourth line is an empty cell, a tab, and `1 200` with a plain space.

    Town	Pay
    12	850
    15	920
    	1 200
    18	990

Right answer: line 4 is refused, since README.md says that "A row that lacks a number is refused."

What it did: it said "Found 4 pairs: Pay by Town.", and Numbers has the dot (1, 200). The mean of Pay shows as 740.00, which is below every pay that was given. This is a rare input.

### For the owner to decide

1. **Pasting onto the page throws away pairs that were being typed.** Type some pairs in the dialog, press Cancel, copy `170,66` and press Ctrl+V. The typed pairs are gone, with no question, and neither Ctrl+Z nor a reload brings them back. README.md says that they're "kept until their tab is closed". Should the page ask first, or add to them?
2. **One outlier shrinks every picture on a class sheet.** Paste 500 pairs of `a, b`, with 99999 as the first x, and make Dolphin. In its panel, the dolphin is less than a tenth as wide as the axes. Those run from about -100,000 to 100,000, and y's from about -6,000 to 7,000, though every y on the sheet is between -64 and 1,012. Should each axis reach only as far as its own dots?
3. **Forget can promise to delete pictures, and keep them.** Paste Anscombe's second set, make Heart, and forget the set. The question says "Its pictures will be deleted too", but Heart stays in the gallery of the Anscombe sample, which has the same figures. Sharing that gallery is deliberate. Should the question say so?
4. **One slip can make a whole column a thousand times smaller.** With tabs, a column of `1,200`, `5,300`, `12,50` and `7,100` is accepted with no warning. By README.md's rule, the one `12,50` makes every comma a decimal point. Should the dialog say how it read the commas, or show the first pair?
