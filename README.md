# Yarn Pooling

Paint one repeat of a variegated yarn, and this page folds it back and forth into rows of every
width, to find the blankets where it pools into diamonds or stripes. It runs in the browser with no
server, and keeps your work there. It's written in Stet, whose pages are experimental.

- **Plan.** Paint a cell for each stitch that a color makes, and say how much yarn a turn uses. Pick
  a width from the shelves of diamonds, stripes and scatter, and a color for the middle. The page
  tells you where in the yarn to start.
- **Row by row** writes the pattern out, to follow or to print.
- **Check my tension.** Say how many rows you've finished, and brush any stitch that came out a
  different color. The page shows where you slipped, and which colors to make a stitch longer or
  shorter to get back in step. "Show me an example" tries it without any crochet.

The keys 1 to 8 pick a paint pot, the arrows move along the yarn or the chart, and Enter paints.
Ctrl+Z undoes a change, and Ctrl+Shift+Z redoes it.

    stet run --watch    # serves it at http://127.0.0.1:8080, with Node 22.15 or later
    stet test           # runs the tests, some of them in Chromium
    stet prove          # proves the claims
    stet release        # writes the site to site/dist

## The rules that it keeps

**The preview follows the yarn stitch for stitch, including the yarn that's used in turning.**
It's proved that every stitch and turn has the color of the next cell of the yarn, and that the rows
alternate in direction ([fold.stet](site/src/rules/fold.stet)). Drawing those rows is only tested,
by reading the picture back and comparing it with a separate model.

**The stated repeat height reproduces the same rows exactly.**
It's proved that each row has the same stitches, turn and direction as the one that many rows below
it ([repeat.stet](site/src/rules/repeat.stet)). That no fewer rows would do is only tested.

**A recovery changes the lengths of colors, and never the number of stitches in a row.**
It's proved that every row keeps its width, that the worked stitches stay as they are, that the
colors keep their order with none dropped, and that the recovery changes none by more than a stitch
([recovery.stet](site/src/rules/recovery.stet)). "From row 10 on, the blanket is just as you planned
it" is checked on every call, by comparing the rows. That a recovery does get back when there's room
is only tested, and so are the words that describe it.

**Centering puts the middle of a color on the middle stitch of the middle row.**
It's proved that the start that's found puts a given cell there
([design.stet](site/src/rules/design.stet)). Picking the middle cell of the color is only tested.

It's also proved that each width is listed under the one look that the page gives it. Which look
that should be is a judgment, and is only tested. So are reading slips from brushed stitches,
painting, saving, Undo and everything else that's on the screen.

## What it assumes

- A repeat has up to 96 stitches in up to 8 colors. A blanket is 12 to 200 stitches wide and up to
  240 rows long. Every row, even the last, ends with a turn of 0 to 4 whole stitches' worth of yarn.
- Row 1 is at the bottom and is worked from right to left. A left-handed blanket is the mirror image.
  The foundation chain isn't counted.
- A row only counts as repeated if it's worked in the same direction, so a repeat height is even.
- A start can move diamonds up and down, but not sideways. At some widths the two edges cut them
  differently wherever you start, and the page says so and offers a width where they match.
- Stitches that you don't brush are taken to be even. The page finds the least slipping that fits
  your marks, and puts it as late as they allow, so brush from the bottom up to see where it began.
- The work on the hook keeps its own copy of the plan, so trying other yarns or widths doesn't
  disturb it.

## The code

site/src/rules has the rules, with no state or markup. site/src/project.stet has what's saved and
Undo, and site/src/views has the screens.

It uses Stet's look, tabs, menus, tooltips, toasts, shortcuts, icons, undo, zoomable and pagination.
It leaves these parts out:

- extra/data_table, since the slips and the rows are sentences in a fixed order, and not columns.
- extra/sortable, since the dye fixes the order of the colors.
- widgets/dialog, since Undo takes the place of "Are you sure?".
- extra/zoomable on the tension chart, where a drag has to brush. That chart scrolls instead.
