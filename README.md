# Same Statistics, Different Dolphin

A web page that coaxes a scatterplot into any shape you draw, while its means, spreads and correlation hold still. It's for showing students why they should look at data before they trust a summary.

1. **Start with data.** Pick a sample, or paste two columns of your own.
2. **Doodle on the plot,** borrow a shape, or type a short word.
3. **Press Coax the dots.** The doodle shifts and stretches to suit the figures, the dots creep onto it, and the page says how well they fit.
4. **Morph.** Each result goes into a gallery, which is kept in this browser. Pick a picture, or press Play all.
5. **Make a class sheet,** with the pictures side by side to guess at, print and hand out.

**Numbers** lists the dots and downloads them, so that a student can check the figures in a spreadsheet. To see a poor fit, try Anscombe's eleven dots, or the ice cream sales with leaning switched off.

It's written in Stet, whose pages are experimental, and it has only been tried in Chromium. It needs Node 22.15 or later to run, and Chromium for its tests.

    stet run --watch    # serves it at http://127.0.0.1:8080
    stet test           # runs the tests
    stet prove          # proves the claims
    stet release        # writes the site to site/dist

## How it works

Any three dots lie on an ellipse around their center, and sliding all three along it changes none of the five figures. `herd.stet` proposes such slides, toward spots that `tailor.stet` has spread along the doodle. `cloud.stet` alone can make one, and it first works out the figures again. Dots are whole numbers on a fine grid, so that arithmetic is exact. `fit.stet` judges the result, and `picture.stet` ties that to what was saved. None of those files knows about the page, whose state is mostly in `studio.stet`. They're all in site/src.

A class sheet saves only which entry has which letter and whether it's hidden, which is `lineup.stet`. `handout.stet` chooses the file's decimals for the pictures that are on it, and checks each rounding that's proposed. `rounding.stet` looks for one that keeps the figures, and if that spoils the fit, `refitting.stet` looks for one that keeps both. From those, `panel.stet` works out the panels and the file, and keeps a hidden panel's dots from the views. The sheet's state is in `sheet.stet`.

## The rules

**Proved**

The proofs are about the values that the page works out. They start from the numbers as they were read from a paste, which may have been rounded to twelve digits or fewer. Reading a paste, connecting the controls, saving, and all that's drawn, worded or written to a file are only tested.

The figures:

- Each figure is the exact value, rounded to its last digit, with a half going away from zero. The claims use the textbook's formulas, and not the page's own code.
- A column's spread decides how many decimals its figures show, by the rule that's given below.
- Data that's been read can be plotted just when it has 3 to 2,000 dots, neither spread shows as zero, and its saved units aren't damaged.

Coaxing and morphing:

- In every frame there are as many dots as the data has, and they have the data's five figures.
- A move is accepted just when all five figures would still match to the displayed digits. An accepted move changes just its three dots, and a refused one changes nothing. Each move is checked, and the proof is that the check is right.
- A morph that finishes leaves the dots exactly on the chosen picture's, with a last jump if they fell short. That it does finish is only tested.
- When coaxing finishes, it gives back the same stretched doodle that it showed while the dots crept. That this has the shape that was drawn, and that the dots head for it, are only tested.
- A saved picture is accepted for a gallery just when it has as many dots as the data, in the same units and with the same figures.

The fit:

- A picture's fit is measured from its own doodle and all of its dots. Finding which dots are on the lines, and how much of the doodle they cover, is only tested.
- A fit is good just when both of those measures reach 90%, and poor just when either is under 70%. Worse measures never get a kinder verdict.
- Every fit that isn't good has an explanation. That it's the true one is only tested.

The class sheet:

- A sheet has at most twelve entries, and none twice. Its first entries, and what ticking, unticking, hiding and revealing do to them, are as given below.
- Shuffle keeps the same entries, and never leaves their order as it was. That it's random is only tested.
- Each entry that's still in the gallery has one panel, in its own place and with its own title, verdict and dots. A hidden panel offers none of those three to the screen, nor its quartiles. That nothing else on the page gives them away is only tested.
- Each panel has the data's number of dots and five figures, and they're right for its own dots. Its quartiles are QUARTILE.INC's of those dots, rounded as a mean is.
- The original's panel has the data's numbers. A picture's panel has rounded numbers, each less than one of its last digit from the saved one, and keeps the picture's verdict. It has at least nine tenths as many dots on the lines as the picture, and at least nine tenths of its percentage covered. Each rounding is checked, and the proof is that the check is right. Taking those two measures is only tested.
- In each column, all panels have the same number of decimals, which is enough to write their numbers exactly.
- A column's own decimals are worked out correctly, as the fewest that write all of the data's numbers in it. It isn't proved that the file has them wherever it can, and the search can miss a way.

The list of data:

- Each set has an entry, and no two entries have the same text. How they're numbered is only tested.

Keeping and forgetting, by Stet's experimental model of a page:

- The page only forgets a set of data, with its pictures and its sheet, after a yes in a dialog. That it forgets the right set, and that nothing else removes one, are only tested.
- The page always tries to keep a set of data before it saves a picture. That it's the picture's own data is only tested. If the data can't be saved, the page says so, and after a reload its pictures only come back when it's pasted again.

The proofs say nothing of code that crashes or never ends. They assume that measuring a fit (`Fit.of`) and checking a saved picture (`Picture.cloud`) both finish.

**Checked at run time**

- That a morph's target has the figures of the data that's on the plot.
- That saved dots, which may have been damaged, have at most twelve digits, and are on a decimal grid. A picture or a set of data that breaks this is left out, and the others are kept.
- That a saved sheet has at most twelve entries, and none twice. One that's damaged starts over.
- That a doodle lies on the plot and has some length, whenever it's changed or read back from an earlier visit.

**Only tested**

- That pasted numbers are read correctly, that the largest don't overflow, and that the figures are written out and drawn as they were worked out. One test downloads the dots while they move, and checks the display with separate arithmetic.
- That each pasted row of numbers becomes one dot or the paste is refused, and that a refusal gives the true reason.
- That pasting onto the page gives what pasting into the empty field gives, with Chromium's own Ctrl+V too, and that it never replaces unplotted pairs without a yes.
- That moves are small, and that the dots arrive or give up.
- That the doodle is shifted and stretched to suit the figures.
- The fit's measurements, which are compared with a plain version.
- The limits that are given below. The distances, the decimals and the size of a number are tried on both sides of their edges, and the strides, stretches and times at their limits.
- That the dots on the plot are of the chosen data, and that a report is about those very dots and has the gallery's title for them. This is checked after each event of every page test.
- That the grid leaves the dots room, and that the reason given for a poor fit is the true one.
- Each verdict's headline, flag and explanation. Its color is read from the style sheet, and not from the screen.
- That using a class sheet changes no data, picture or dots, that its axes reach every dot, and that it follows deletions, reloads and other tabs. One test compares the page with a plain list of panels, and another works out every number under a panel from the file.
- That the file has a column's own decimals wherever it can. The search is compared with trying every rounding of up to thirteen dots, for the figures and the fit, and misses one of those sets. Larger sets are only tried where a rounding is known.
- How the file's numbers are written, that Shuffle, hiding and a reload don't change them, the note about decimals, and the cutting of names.
- Drawing, the gallery, saving, what's left out on paper, and the layout on a phone.

A printout's colors and page breaks have no test. They were checked by eye in Chromium's PDFs, on A4 both ways up and on Letter.

## What the brief left open

- A spread is a sample standard deviation, and the correlation is Pearson's, to three decimals. Means and spreads have two decimals, enough to show three digits of a spread that's below 1, and none if it's 1,000 or more. They never have more than the column can keep. A half rounds away from zero.
- There can be 3 to 2,000 pairs, of numbers that round to less than a trillion, and both columns have to vary enough for their spreads to show. A column is rounded to twelve digits of its largest number, and to at most twelve decimals. If it varies, but its spread doesn't show in those, the refusal names it and says that its numbers differ too little for the digits that are kept.
- A dot can't have more than twelve digits either, so a column gives up as many as two more decimals where the dots could need the room. It keeps those that the dots need to move, and any that were given within three places of the figures' last digit, so sums such as 9876543210.12 can't go beyond ten billion. If the doodle does, or a spread is under 250 of a dot's last digit, a fit that isn't good is put down to that, and the report says to paste shorter numbers.
- The report says that there aren't enough dots only if they'd leave too much bare when spaced evenly along the doodle.
- However it's pasted, each row of numbers becomes exactly one dot, or the paste is refused.
- Pasting onto the page opens the dialog, with just what pasting into its empty field would give. If other unplotted pairs are waiting, it asks before replacing them, and a no leaves them as they were. The two are never joined.
- The first row is a heading if it has two cells, and neither is empty or a number. A cell that's a number but for a currency or percent sign, brackets around it, spaces or marks between its thousands isn't a name, so a first row with $120, 12% or 1 200 is refused, as any other would be. "Pay ($)", "2019/20" and "%" are names. A heading of plain numbers, such as 2019 and 2020, is read as a pair.
- A pasted column name can have 40 bytes, which is 40 plain letters, or fewer with accents or in other scripts. A longer one is cut there, and "…" is added. Names that were saved earlier stay as they are.
- A row that lacks a number is refused. Among lines that are separated by tabs or semicolons, 1,500 is such a row, so a pair that's typed there needs a space after its comma. If any line, even the heading, has a tab between its cells, then a line with tabs only at its ends has an empty cell, whatever else is on it. Otherwise such tabs are just indents.
- In pasted numbers, 1,200 is twelve hundred, unless the columns are separated by semicolons or another number has a comma that can't mark thousands. If such a paste has both points and commas in its numbers, 1,200 and 1.200 are refused as unclear.
- Stretching includes a diagonal stretch to suit the correlation, which can be switched off. Neither stretch goes beyond five to one, so a correlation very near 1 or -1 gives a poor fit.
- A dot is on a line if it's within 0.06 of a spread, and it covers the line for 0.12 around it. A fit isn't saved, but is measured whenever its picture is shown.
- A move takes a dot at most 0.15% of the way from the plot's center to its edge, apart from rounding. That grows to six times as far if the dots are slow to arrive, and grows with their number beyond 400.
- If sets of data would have the same entry in the list, the later ones are numbered there, as in "y by x 2 (3)". The numbers follow the list, so forgetting a set may change them. Titles have no number anywhere else.
- Each set of figures has its own gallery, since a morph between two sets would change them. Two sets of data share one only if they also have as many dots, with as many decimals.
- The dots stop when they arrive, when they get no nearer, or after about ten seconds. A morph then ends on the saved dots exactly.
- Stop here saves the dots as they are, with their verdict. Choosing something else while they creep saves nothing.
- The doodle that was changed last, in any tab, is kept for the next visit, though its Undo steps aren't. Pairs that haven't been plotted yet are kept until their tab is closed, or they're replaced after a yes.
- Saving a picture saves its data again, if that had been forgotten or couldn't be saved before.
- Only the five figures are kept, and there are no bounds, so a coaxed exam score can go over 100.
- Freehand drawing takes a pointer. With a keyboard, borrow a shape or type a word.
- Back to my last doodle returns to the last doodle on the pad, whichever picture is shown.

## The class sheet

**These always hold**

- Every panel has the data's number of dots and five figures, and every number under it is that of the very dots that it draws, and that the file gives for its letter.
- A hidden panel gives nothing away, on screen, on paper or to a screen reader: not its dots, title, verdict or quartiles, nor whether it's the original.
- Using the sheet never changes the data, a picture or the dots on the plot. Dots that are moving when it opens carry on, and are saved as usual.
- The original's numbers in the file have exactly the data's values.
- Within a column, every row of the file has the same number of decimals, whatever its letter.
- A picture's number in the file is less than one of its last digit away from the saved number.
- A panel has at least nine tenths as many dots on the lines as its picture, and covers at least nine tenths as much of the doodle, as the report gives those.

**What it does**

- A sheet has up to twelve gallery entries, counting Original. It begins with Original and the newest eleven pictures, in gallery order. With fewer than two panels, it says so and offers no Print or download.
- A newly ticked entry goes last, and Shuffle gives a different, random order. Ticking, unticking and Shuffle letter the panels afresh from A, and nothing else changes a letter.
- The panels share their axes, which are wide enough for every dot on the sheet, hidden or not. Each has its title, any verdict that isn't good, and each column's least value, quartiles and greatest value. Those are QUARTILE.INC's exact values, rounded as the column's mean is.
- A hidden panel has only its letter, empty axes, number of dots and five figures. While any is hidden, the ticks and the rest of the page are out of sight.
- Print gives the sheet as it stands, dark on white under the data's title, with no buttons and no panel cut by the end of a page.
- The file is a CSV that's named after the data's title. It has a row for each dot of each panel, hidden or not, in order of letter, and no pictures' titles.
- The file writes each column with its own decimals wherever it can. Those are the fewest that write all of the data's numbers in it exactly, and a picture's numbers are rounded up or down to get there. Trailing zeros are kept, a whole number has no point, and there's no minus zero.
- If a column gets more than its own decimals, the sheet says how many, beside the button and not on paper.
- An entry's numbers don't change with Shuffle, hiding, revealing or a reload. Numbers and its download still give a picture as it was saved.
- Each set of data remembers its panels, their letters and which are hidden, in every tab, until it's forgotten. A new picture is listed unticked. A deleted one leaves the sheet, and Undo returns it with its letter.

**What the tickets left open**

- A column can have its own decimals if every picture on the sheet can be rounded to them and keep its five figures, its verdict and nine tenths of each of its two measures. Otherwise it gets as few more as it takes, and one column keeps its own if more in the other are enough. So ticking, unticking or deleting a picture may change the others' numbers.
- Roundings are found by a search of limited length, so it can miss one, most likely where very few would do, as with a dozen or two dots. No rounding puts a mean exactly on a half of its last digit unless the picture's is there already, since a spreadsheet might show that either way.
- Where a column has more than its own decimals, the original's numbers end in zeros, which a class may notice.
- A panel draws the file's rounded dots, and its quartiles are theirs, so they may differ a little from the saved picture's.
- If the panels were lettered afresh between a deletion and its Undo, the picture comes back unticked.
- Hide the plots and Reveal all also apply to a deleted picture that Undo may return. Shuffle works while panels are hidden, and each stays hidden or revealed under its new letter.
- While a panel is hidden, so is the toast that offers to undo a deletion, since it names the picture.
- Two sets of data that share a gallery each have their own sheet.
- A sheet closes if its data is forgotten in another tab.
- While the sheet is open, pasting and Ctrl+Z don't reach the page behind it.

## Stet's parts

The page uses the starter's look, data_table, undo, dialog, toasts, tooltips, shortcuts and icons. It leaves out:

- sortable, since the gallery is a record in the order that it was made, and only ticks and Shuffle may change a sheet's letters;
- zoomable, since a drag on the plot draws, and the plot already widens to fit its dots;
- panes and tabs, since the plot is square and sized by the window, with all else in view beside it;
- combobox's MultiSelect, since a sheet's ticks are to stay in view, and a refused one needs its reason beside it;
- menus, since a plain select lists the data;
- uploads, since data is pasted and there's no server.
