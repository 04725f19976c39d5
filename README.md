# Same Statistics, Different Dolphin

A web page that coaxes a scatterplot into any shape you draw, while its means, spreads and correlation hold still. It's for showing students why they should look at data before they trust a summary.

1. **Start with data.** Pick a sample, or paste two columns of your own.
2. **Doodle on the plot,** borrow a shape, or type a short word.
3. **Press Coax the dots.** The doodle shifts and stretches to suit the figures, the dots creep onto it, and the page says how well they fit.
4. **Morph.** Each result goes into a gallery, which is kept in this browser. Pick a picture, or press Play all.

**Numbers** lists the dots and downloads them, so that a student can check the figures in a spreadsheet. To see a poor fit, try Anscombe's eleven dots, or the ice cream sales with leaning switched off.

It's written in Stet, whose pages are experimental, and it has only been tried in Chromium. It needs Node 22.15 or later to run, and Chromium for its tests.

    stet run --watch    # serves it at http://127.0.0.1:8080
    stet test           # runs the tests
    stet prove          # proves the claims
    stet release        # writes the site to site/dist

## How it works

Any three dots lie on an ellipse around their center, and sliding all three along it changes none of the five figures. `herd.stet` proposes such slides, toward spots that `tailor.stet` has spread along the doodle. `cloud.stet` alone can make one, and it first works out the figures again. Dots are whole numbers on a fine grid, so that arithmetic is exact. `fit.stet` judges the result. None of those files knows about the page, whose state is mostly in `studio.stet`. They're all in site/src.

## The rules

**Proved**

- Coaxing and morphing never change the number of dots.
- A move is accepted only if both means, both spreads and the correlation still match to the displayed digits. That's checked on every move, and the proof is that nothing gets around the check, in any frame of coaxing or of a morph.
- An accepted move changes just its three dots, and a refused one changes nothing.
- The figures are those of the dots where they are now. Each is within half of its last digit of the exact value.
- A saved picture can only be morphed into if it has as many dots as the data, and the same figures.
- A fit is called good just when 90% of the dots were found on the lines and 90% of the doodle was found covered, and poor just when either is under 70%. Worse measurements never get a kinder verdict. Taking the measurements is only tested.

The proofs say nothing of a call that panics or never ends.

**Only tested**

- That pasted numbers are read correctly, that the largest don't overflow, and that the figures are written out and drawn as they were worked out. One test downloads the dots while they move, and checks the display with separate arithmetic.
- That moves are small, that good ones are accepted, and that the dots arrive or give up.
- That the doodle is shifted and stretched to suit the figures.
- Drawing, the report, the gallery, saving, and the layout on a phone.

## What the brief left open

- A spread is a sample standard deviation, and the correlation is Pearson's, to three decimals. Means and spreads have two decimals, more if the spread is below 1, and none if it's 1,000 or more. A half rounds away from zero.
- There can be 3 to 2,000 pairs, of numbers below a trillion, and both columns have to vary. A column is rounded to twelve digits of its largest number, and to at most twelve decimals.
- In pasted numbers, 1,200 is twelve hundred, unless the columns are separated by semicolons or another number has a comma that can't mark thousands.
- Stretching includes a diagonal stretch to suit the correlation, which can be switched off. Neither stretch goes beyond five to one, so a correlation very near 1 or -1 gives a poor fit.
- A dot is on a line if it's within 0.06 of a spread, and it covers the line for 0.12 around it.
- Each set of figures has its own gallery, since a morph between two sets would change them.
- The dots stop when they arrive, when they get no nearer, or after about ten seconds. A morph then ends on the saved dots exactly.
- Stop here saves the dots as they are, with their verdict. Choosing something else while they creep saves nothing. A doodle that hasn't been coaxed isn't kept after a reload.
- Only the five figures are kept, so a coaxed exam score can go over 100.

## Stet's parts

The page uses the starter's look, data_table, undo, dialog, toasts, tooltips, shortcuts and icons. It leaves out:

- sortable, since the gallery is a record in the order that it was made;
- zoomable, since a drag on the plot draws, and the plot already widens to fit its dots;
- panes and tabs, since the plot is square and sized by the window, with all else in view beside it;
- menus, since a plain select lists the data;
- uploads, since data is pasted and there's no server.
