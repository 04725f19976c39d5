# Same Statistics, Different Dolphin

This web page is for a statistics tutor who wants students to look at data before they trust a summary. You doodle over a scatterplot, and its dots creep onto your lines while five figures hold still: the two means, the two spreads and the correlation. The pictures can then go side by side on a class sheet, for students to guess at and check.

## Running it

The page is written in Stet, whose pages are experimental, and it has only been tried in Chromium. You need Node 22.15 or later to run it, and Chromium for its tests.

    stet run --watch    # serves it at http://127.0.0.1:8080
    stet test           # runs the tests
    stet prove          # proves the claims
    stet release        # writes the site to site/dist

## Making a picture and a class sheet

On a first visit, the page shows the sample "Exam score by Hours of sleep (300)" with a dolphin drawn over it. Its figures are 7.06, 63.98, 1.21, 13.62 and 0.114.

1. Press **Coax the dots**. The dolphin shifts and stretches, and the dots creep onto it. The report says "Dolphin: good fit", and the figures haven't changed.
2. Press the star among the shapes, and wait for "Star: good fit". You could also draw on the plot, or type a short word.
3. The gallery now has Original, Dolphin and Star. Pick one to morph into it, or press **Play all**. **Numbers** lists the dots on the plot, and downloads them for a spreadsheet.
4. Press **Class sheet**. It has the panels A Original, B Dolphin and C Star, with the same five figures under each.
5. Press **Download the sheet**. You get "Exam score by Hours of sleep.csv", which has 900 rows under its heading and begins like this:

       set,Hours of sleep,Exam score
       A,5.98,49.0

6. For a guessing game, press **Shuffle** and **Hide the plots**, and then reveal the panels one by one. **Print** gives the sheet as it stands.

To use your own data, close the sheet, press **Paste your own** and paste this:

    Sleep, Score
    1, 2
    2, 4
    3, 5
    4, 4
    5, 8

The dialog says "Found 5 pairs: Score by Sleep." Press **Plot them**, and the figures are 3.00, 4.60, 1.58, 2.19 and 0.866. Now the star gives "Star: poor fit", because "There aren’t enough dots for so much line." Pictures come out best with a hundred pairs or more.

## What is proved, and what is only tested

The proofs are about the values that the page works out, and they start from the numbers as they were read and rounded from a paste. Reading a paste, connecting the controls, saving, and all that's drawn, worded or written to a file are only tested. So is any rule below that this section doesn't call proved.

**The figures** are proved to be the textbook's exact values, rounded to their last digit, and to have the places that their spread calls for. Data that's been read can be plotted just when it has 3 to 2,000 dots, neither spread shows as zero, and its saved units aren't damaged.

**Coaxing and morphing** are proved to keep the data's number of dots and five figures in every frame. Each move is checked, and the proof is that the check accepts it just when the figures would still match. An accepted move changes just its three dots, and a refused one changes nothing. A morph that finishes ends exactly on its picture, and coaxing gives back the stretched doodle that it showed. It's only tested that moves are small, that the dots head for the doodle and arrive or give up, and that stretching keeps the doodle's shape.

**A fit** is proved to be measured from the picture's own doodle and all of its dots, and to get the verdict that its two measures call for. Worse measures never get a kinder verdict, and every fit that isn't good has an explanation. Taking the measures is only tested, against a plain version, and so is whether the explanation is the true one.

**A class sheet** is proved to have at most twelve entries, none twice, and to follow its rules for first entries, ticking, shuffling, hiding and revealing. That Shuffle is random is only tested. Each entry that's still in the gallery has one panel, in its own place, with its own title, verdict and dots. A panel's figures and quartiles are right for those dots, and it has the data's number of dots and figures. A hidden panel offers the screen no title, verdict, dots or quartiles, but it's only tested that nothing else gives them away.

**The sheet's numbers** are proved to be the data's in the original's panel. In a picture's, they're proved to be a rounding that keeps its fit, as the rules below define those. All panels have the same decimals in a column, and those write it exactly. Each rounding is checked, and the proof is that the check is right. A column's own decimals are proved to be worked out correctly, but not to be used wherever they could be. The searches for a rounding are compared with trying every way on up to thirteen dots, and miss one of those sets. Larger sets are only tried where a rounding is known.

**The gallery and the list of data** have three proofs. A saved picture joins a gallery just when it has the data's number of dots, units and figures. Each set of data has an entry in the list, and no two entries read the same. And by Stet's experimental model of a page, data is only forgotten after a yes in a dialog, and the page tries to keep some data before it saves a picture. It's only tested that those are the right sets, and that nothing else removes one.

The proofs say nothing of code that crashes or never ends, and they assume that `Fit.of` and `Picture.cloud` finish. The page checks as it runs that a morph's target has the plot's figures, that a doodle lies on the plot and has some length, and that what it reads from storage isn't damaged. Every page test checks, after each event, that the plot has the chosen data and that the report is about those very dots. A verdict's color is tested in the style sheet, and not on the screen. A printout's colors and page breaks have no test, and were checked by eye in Chromium's PDFs, on A4 both ways up and on Letter.

## The rules

These add to the brief in SPEC.md.

### What must always hold

- However it's pasted, each row of numbers becomes exactly one dot, or the paste is refused with the true reason.
- Pairs that haven't been plotted are only replaced by a paste onto the page after a yes, and data is only forgotten after one.
- Every panel has the data's number of dots and five figures. Every number under it is that of the very dots that it draws, and that the file gives for its letter.
- The original's panel has exactly the data's numbers, and each of a picture's is less than one of its last digit from the saved one. Within a column, every row of the file has the same number of decimals, which is enough to write it exactly.
- A panel keeps its picture's fit. It has the same verdict, and at least nine tenths of each of the two measures that the report gives.
- A hidden panel gives nothing away, on screen, on paper or to a screen reader: not its dots, title, verdict or quartiles, nor whether it's the original.
- Using the sheet never changes the data, a picture or the dots on the plot.

### Pasting

There can be 3 to 2,000 pairs, of numbers that round to less than a trillion. Both columns have to vary enough for their spreads to show. If a column varies too little for the digits that are kept, the refusal names it and says so.

The first row is a heading if it has two cells, and neither is empty or a number. A number that has a currency or percent sign, brackets around it, or spaces or marks between its thousands isn't a name, so a first row with $120, 12% or 1 200 is refused, as any other would be. "Pay ($)", "2019/20" and "%" are names, and a heading of 2019 and 2020 is read as a pair. A name is cut at 40 bytes, and "…" is added. That's 40 plain letters, or fewer with accents or in other scripts.

A row that lacks a number is refused. Among rows that are separated by tabs or semicolons, 1,500 is such a row, so a pair that's typed there needs a space after its comma. If any line, even the heading, has a tab between its cells, then a line with tabs only at its ends has an empty cell. Otherwise such tabs are just indents.

A cell of 1,200 is twelve hundred, unless the columns are separated by semicolons or another number has a comma that can't mark thousands. If such a paste has both points and commas in its numbers, 1,200 and 1.200 are refused as unclear.

A column is rounded to twelve digits of its largest number, and to at most twelve decimals. A dot can't have more digits either, so a column gives up as many as two more decimals where the dots could need the room. It keeps those that the dots need to move, and any that were given within three places of the figures' last digit. So sums such as 9876543210.12 can't be coaxed beyond ten billion.

Pasting onto the page opens the dialog, with just what pasting into its empty field would give. If other pairs are waiting there, it asks about them first, and the two are never joined. Pairs that haven't been plotted are kept until their tab is closed.

### The figures

A spread is a sample standard deviation, and the correlation is Pearson's, to three places. Means and spreads have two places, enough to show three digits of a spread that's below 1, and none if it's 1,000 or more. They never have more than the column can keep. A half rounds away from zero. Only these five are kept, and there are no bounds, so a coaxed exam score can go over 100.

### Doodling and coaxing

Freehand drawing takes a pointer, so with a keyboard, borrow a shape or type a word of up to six letters or digits. Back to my last doodle returns to the last one on the pad, whichever picture is shown. The doodle that was changed last, in any tab, is kept for the next visit, though its Undo steps aren't.

Stretching includes a diagonal stretch to suit the correlation, which can be switched off. Neither stretch goes beyond five to one, so a correlation very near 1 or -1 gives a poor fit.

A move takes a dot at most 0.15% of the way from the plot's center to its edge, apart from rounding. That grows to six times as far if the dots are slow to arrive, and grows with their number beyond 400. The dots stop when they arrive, when they get no nearer, or after about ten seconds, and a morph then jumps onto the saved dots. Stop here saves the dots as they are, with their verdict. Choosing something else while they creep saves nothing.

### The fit

A dot is on a line if it's within 0.06 of a spread, and it covers the line for 0.12 around it. The two measures are how many dots are on the lines, and how much of the doodle they cover. A fit is good if both reach 90%, poor if either is under 70%, and otherwise rough. It isn't saved, but is measured whenever its picture is shown.

When a fit isn't good, the report says why. It says that there aren't enough dots only if they'd leave too much bare when spaced evenly along the doodle. It says to paste shorter numbers if the doodle goes beyond a dot's twelve digits, or a spread is under 250 of a dot's last digit.

### The list of data and the gallery

Data, pictures and sheets are kept in this browser. If sets would have the same entry in the list, the later ones are numbered there and nowhere else, as in "y by x 2 (3)". The numbers follow the list, so forgetting a set may change them.

Each set of figures has its own gallery, since a morph between two would change them. Two sets of data share one only if they also have as many dots, with as many decimals. Forgetting a set deletes its sheet, and its pictures too unless another set shares them.

Saving a picture saves its data again, if that had been forgotten or couldn't be saved before. If it still can't be, the page says so, and after a reload its pictures only come back when it's pasted again. A saved picture or set of data that's been damaged is left out, and the others are kept. A damaged sheet starts over.

### The class sheet

A sheet has up to twelve gallery entries, counting Original, and begins with Original and the newest eleven pictures, in gallery order. With fewer than two panels, it says so and offers no Print or download. A new picture is listed unticked, and a newly ticked entry goes last. Shuffle gives a different, random order. Ticking, unticking and Shuffle letter the panels afresh from A, and nothing else changes a letter. A deleted picture leaves the sheet, and Undo returns it with its letter, or unticked if the panels were lettered afresh in between.

The panels share their axes, which are wide enough for every dot on the sheet, hidden or not. Each has its title, any verdict that isn't good, and each column's least value, quartiles and greatest value. Those are QUARTILE.INC's exact values, rounded as the column's mean is. Print gives the sheet dark on white under the data's title, with no buttons and no panel cut by the end of a page.

A hidden panel has only its letter, empty axes, number of dots and five figures. While any is hidden, the ticks and the rest of the page are out of sight, and so is the toast that offers to undo a deletion, since it names the picture. Hide the plots and Reveal all also apply to a deleted picture that Undo may return. Through a Shuffle, each panel stays hidden or revealed under its new letter.

Each set of data has its own sheet, even if it shares a gallery, and remembers its panels, their letters and which are hidden in every tab. A sheet closes if its data is forgotten in another tab. While it's open, pasting and Ctrl+Z don't reach the page behind it, and dots that were moving carry on and are saved as usual.

### The sheet's file

The file is a CSV that's named after the data's title. It has a row for each dot of each panel, hidden or not, in order of letter, and no pictures' titles. Trailing zeros are kept, a whole number has no point, and there's no minus zero.

A column's own decimals are the fewest that write all of the data's numbers in it exactly. It has those in the file if every picture on the sheet can be rounded up or down to them, and keep its figures and its fit. Otherwise it gets as few more as it takes, and one column keeps its own if more in the other are enough. The sheet then says how many, beside the button and not on paper. The original's numbers end in zeros in such a column, which a class may notice.

Roundings are found by a search of limited length, so it can miss one, most likely with a dozen or two dots. No rounding puts a mean exactly on a half of its last digit unless the picture's is there already, since a spreadsheet might show that either way.

An entry's numbers don't change with Shuffle, hiding, revealing or a reload, but ticking, unticking or deleting a picture may change the others'. A panel's rounded dots and their quartiles may differ a little from the saved picture, which is what Numbers gives.

## Finding your way in the code

The code is in site/src. Most tests are named after the file that they test, and they share the files that end in `helpers.tests`.

`pasting.stet` reads a paste. It has `rows.stet` split it, `heading.stet` find the names, `layout.stet` and `numerals.stet` read the cells, and `grid.stet` put the numbers on a fine grid of whole numbers, so that arithmetic is exact. `paste_problem.stet` words the refusals, and `draft.stet` is the dialog. `writing.stet` writes figures, dots and files out again.

Any three dots lie on an ellipse around their center, and sliding all three along it changes none of the five figures. `herd.stet` proposes such slides, toward spots that `tailor.stet` has spread along the doodle. `cloud.stet` alone can make one, and it first works out the figures again. `fit.stet` judges the result, and `picture.stet` ties that to what was saved. None of those files knows about the page, whose state is mostly in `studio.stet`.

A class sheet saves only its letters and what's hidden, which is `lineup.stet`, and its state is in `sheet.stet`. `handout.stet` chooses the file's decimals, and checks each rounding that's proposed. `rounding.stet` looks for one that keeps the figures, and if that spoils the fit, `refitting.stet` looks for one that keeps both. They share `sides.stet` and `search.stet`, and since tutors have handed out their files, they have to go on giving the very same dots. `panel.stet` works out the panels, and keeps a hidden one's dots from the views.

Some code looks like a copy because it checks the other, and has to stay apart from it. That goes for every spec function, the handout's checks, `Fit.of` beside `Tally`, and the tests' own arithmetic and plain models.

Of Stet's parts, the page uses the starter's look, data_table, undo, dialog, toasts, tooltips, shortcuts and icons. It has no use for sortable, since the gallery is in the order that it was made and only ticks and Shuffle may change a sheet's letters. It leaves zoomable because a drag on the plot draws, and panes and tabs because everything is in view beside the square plot. A sheet's ticks have to stay in view with the reason for a refusal, so they aren't a MultiSelect. A plain select lists the data in place of menus, and there are no uploads, since data is pasted.
