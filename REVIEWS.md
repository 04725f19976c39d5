# Reviews

## 2027-01-08, at ec5febf

Below, for k from 1 up, a is the remainder of 37 × k × k divided by 1009, and b is the remainder of 389 × k divided by 997, as in the ticket. `a % 21` is a's remainder when it's divided by 21.

### What I tried

I used the built page in Chromium, and scratch tests to check the roundings and to count the shapes that get extra decimals.

- Six full sheets of twelve panels: 3 pairs, 2,000 ratings, 2,000 pairs with an outlier, a perfect line, columns of two and three values, and numbers near a trillion beside billionths. I worked out every figure and quartile from the file with separate arithmetic, and checked the ticket's three rules, also after Shuffle, hiding and a reload. All held, and no sheet took over 0.6 s to open.
- A search of my own for roundings that the page says it can't make, which found the bug below.
- 35 odd pastes, the same data twice, and the page's own downloads pasted back.
- Deleting, Undo, renaming and forgetting in a second tab while the sheet was open, and full storage.
- Hidden panels as a screen reader gets them and in the print style, straight lines and a tap as doodles, Stop here, and Play all. I didn't check a printout's page breaks.

### Bug

**1. The file gets a decimal that it doesn't need, which gives the original away.**

Input: paste the heading `Quiz,Essay` and 150 pairs of `a % 21, b % 21`, which are marks out of 20 and begin `16,11`, `1,1`, `12,20`. Make Star, open the class sheet and download it. Star is a good fit, with 150 of 150 dots on the lines and 100% covered.

Right answer: whole numbers in both columns, and no note. The ticket and README.md ask for a column's own decimals wherever it can have them, which README.md takes to mean that every picture keeps its five figures and its verdict. Star can. Round its rows in Numbers by these digits, one for each row, where 0 is both down, 1 is Quiz up and Essay down, 2 is Quiz down and Essay up, and 3 is both up:

    3103032310 3333133000 3000322302 1022333030 3022113230
    3301333310 3212223322 2012111102 0023211111 2231330130
    0000222012 2203023102 1023123121 1230301213 3213210131

Those dots have the data's figures (9.65, 9.95, 5.85, 6.19 and 0.060), and `Cloud.rearranged` accepts them. `Fit.of` calls them a good fit, with 148 on the lines and 92% covered.

What it did: the sheet says "In the file, Essay needs 1 decimal, where the data has none." Every row of the original ends in `.0`, as in `A,16,11.0` and `A,1,1.0`, beside `B,18,11.3` and `B,3,0.5`. So a class can pick the real data without plotting it, which is what the ticket set out to stop.

README.md allows that the search can miss a rounding, most likely for a fit on the edge of its verdict. But this fit is perfect, and the miss isn't a rare one. I found whole numbers that work, and that the page missed, for Cat on 150 pairs of `a % 26, b % 26` and for Dolphin on 500 pairs of `a % 21, b % 21`. On 150 pairs, all eight shapes get an extra decimal with `% 21`, and six do with `% 26`, though I didn't search them all.

### For the owner to decide

These follow the rules as they're written, but could hurt a lesson.

1. **Rounding can wipe out a picture whose fit is poor.** Paste 40 ratings, `1 + a % 5, 1 + b % 5`, and make Star. The plot and the gallery show a plain star, with all 40 dots on the lines, which is a poor fit only because 69% is covered. Its panel and the file have a block of 21 whole-number spots with no star in it, and no note says so. A poor verdict can't get worse, so any rounding keeps it. README.md says that a panel may differ "a little". Should such a picture get more decimals, or a note?
2. **Ticking a picture changes the others' numbers.** On that sheet, tick a new Heart, and Star's rows go from `3,5` and `4,4` to `3.0,5.2` and `4.2,3.9`. A file that's been handed out then no longer matches the panels, and nothing warns of that.
3. **The original can still be picked from the file by eye.** With ratings from 1 to 5 and a good fit, it's the only set whose numbers all end in `.0`. With years in order beside round hundreds, it reads `1871,38900` and `1872,77800`, where Star reads `1882,58223` and `1863,68010`. And with marks out of 20, Star has a mark of -1.
4. **Some pastes are misread without a warning.** A heading of `2019,2020` becomes a dot. With tabs or semicolons, `1.200`, `950` and `2.400` can be meant as thousands, but are read as 1.2, 950 and 2.4 if no number has a comma. With semicolons, so are `1,200`, `950` and `2,400`.
5. **Long decimals are rounded as they're pasted,** so the file's original isn't always just what was pasted. A column of `9.12345678901`, `0.98765432109` and `5.5` loses its eleventh decimal, with no notice.
