# Yarn Pooling

This page plans a crocheted blanket in variegated yarn, and helps to keep it on course.

A variegated yarn is dyed in colors that come round in a fixed order, and one round of them is a
*repeat*. As the yarn goes back and forth in rows, each color lands near the same color in the rows
below, or it doesn't. At most widths the colors scatter. At a few they gather into stripes or
diamonds, which is called *pooling*. The page finds those widths, and says where in the yarn to
start. If tight or loose stitches pull the colors out of step, it says how to get them back.

It's made for a parent who is crocheting a baby blanket. This file and the code call that person
"she".

## Running it

The page runs in the browser with no server, and saves her work there. It's written in Stet, whose
pages are experimental, and serving it takes Node 22.15 or later.

    stet run --watch    # serves it at http://127.0.0.1:8080
    stet test           # runs the tests, some of them in Chromium; --scripts adds the one in test/
    stet prove          # proves the claims
    stet release        # writes the site to site/dist

## A first blanket

Follow these steps on a fresh page. [A test](site/src/readme.tests) follows them too.

1. **Paint the yarn.** With your own yarn, you'd crochet a test row, and paint a *cell* for each
   stitch until the colors come round again. For now, keep the sample, Rose garden. Its 30 cells are
   5 Cream, 4 Blush, 5 Berry, 4 Blush, 5 Cream and 7 Sage.
2. **Pick a width.** Leave "Turning uses" at 2 stitches. Type 88 in "stitches wide" and press Enter,
   and the preview says "Stripes at 88 stitches". Enter 89, and it says "Diamonds at 89 stitches",
   which repeat every 30 rows.
3. **Center the design.** Leave the length at 91 rows, and press Sage beside "In the middle". Enter
   75 in "One repeat makes", which is how many chains you get from one repeat. The page says:

   > Begin the chain at cell 20, with 4 stitches of Cream left before Sage. Chain 89, and turn.
   >
   > Start row 1 at cell 28, with 3 stitches of Sage left before Cream.

4. **Count the skeins.** Enter 108 inches for a repeat, and 236 yards for a skein. The page says
   "Buy 4 skeins, with about 97 yards to spare", and lists where to join each one.
5. **Crochet.** "Row by row" has the pattern to follow or print. Row 2 begins with 2 Sage and 5
   Cream.
6. **Find a slip.** Suppose that you've worked two rows, and row 2 began with 3 Sage. Open "Check my
   tension", and enter 2 in "Rows finished". Pick the Sage pot, and click the third stitch from the
   left in the chart's upper row. The page says:

   > Your colors are coming 1 stitch late.
   >
   > Row 2, stitch 3: Sage ran 1 stitch long, so it was worked tight.

7. **Recover.** Under "How to recover", it says:

   > Row 3, stitch 3: make Cream last 4 stitches instead of 5.
   >
   > Every row keeps its 89 stitches. From row 4 on, the blanket is just as you planned it.

   Work that row, and press "I've worked row 3". The page says "Your tension slipped, but you're
   back in step."

"Show me an example" brushes in three slips for you. "Yarns" has more samples, and the yarns that
you've painted. The keys 1 to 8 pick a pot, the arrows move along the yarn or the chart, and Enter
paints. Ctrl+Z undoes a change, and Ctrl+Shift+Z redoes it.

## What's proved and what's only tested

A rule that's *proved* holds for every input, as `stet prove` checks. **Whatever isn't called proved
below is only tested.** The proofs cover what the page works out, and not how it's shown. So the
drawings, the printing, the colors' names, the row and stitch numbers and most of the words are only
tested. So are painting, Undo, and that each field and button is tied to the right rule. That the
page never stops with an error is mostly only tested.

The *plan* is what's chosen on Plan, and the *work* is the blanket on the hook. A *mark* is a stitch
that she has brushed, and the *reading* is the page's guess, from the marks, at how the yarn lay. A
*run* is one unbroken stretch of a color. A *recovery* is a list of *fixes*, each of which changes a
run's length.

### The three main rules

These come from [SPEC.md](SPEC.md).

**1. The preview follows the yarn stitch for stitch, including the yarn that's used in turning.**
It's proved that every stitch and turn has the color of the next cell, and that the rows alternate
in direction ([fold.stet](site/src/rules/fold.stet)).

**2. The stated repeat height reproduces the same rows exactly.** It's proved that each row has the
same stitches, turn and direction as the one that many rows below it, so the height is always even.
It's also proved that no fewer rows would do, though a short blanket may seem to repeat sooner
([repeat.stet](site/src/rules/repeat.stet)). The written rows, and how many times to work them, are
only tested.

**3. A recovery changes the lengths of colors, and never the number of stitches in a row.** All of
these are proved ([recovery.stet](site/src/rules/recovery.stet)):

- Every row keeps its width, and the worked stitches stay as they are. The colors keep their order
  with none dropped, and the recovery changes none by more than a stitch.
- Each new color makes up a stitch of the drift until there's none left. A color of one stitch is
  never cut, and no color is changed unless that shows before the blanket ends. If every color is
  one stitch long, late ones are stretched all the way round the repeat, or left alone if that
  wouldn't be over by the last row.
- Making up one stitch of drift takes at most a repeat of yarn and one more stitch. Once it's all
  made up, every later row is as it was planned.
- If it changes anything, the colors end up closer to the plan than they are now.
- No other way of giving colors a stitch more or less gets back by changing fewer of them. That may
  not be the quickest way, so a yarn whose colors are mostly one stitch long can run out of rows.

"From row 4 on, the blanket is just as you planned it" is checked on every call, by comparing the
rows. What the page says when there's no such row is only tested.

## The other rules, by subject

### Sizes and widths

- A repeat has up to 96 stitches in up to 8 colors. A blanket is 12 to 200 stitches wide and up to
  240 rows long. Every row, even the last, ends with a turn of 0 to 4 whole stitches' worth of yarn.
- Row 1 is at the bottom, and is worked from right to left. A left-handed blanket is the mirror
  image.
- It's proved that each width is listed under just one look: diamonds, stripes or scatter
  ([design.stet](site/src/rules/design.stet)). Which look it should get is a judgment. If the colors
  come round more than once in the repeat, give or take a stitch, the look goes by one lap of them.
  So 5, 5, 5 and 6 stitches of two colors pool like a repeat of 10½.
- A swipe up or down from the width slider only scrolls. A finger sets the width as it lifts from a
  tap, or once it has slid along. That's tested with Chromium's emulated touch, and not on a real
  phone.

### The start and the edges

- It's proved that centering puts the middle of the chosen color's longest run on the middle stitch
  of the middle row, unless she has moved the start since. If that color has been painted out, the
  longest run of any color takes its place. Of two middle stitches or rows, the later one is used.
- It's proved that "Start row 1 at cell 28…" gives that blanket's own cell, count and colors
  ([plan.stet](site/src/rules/plan.stet)).
- Two edges differ if one has a color that the other doesn't have within a row of it, leaving out
  the first and last rows. "Left and right edges match" is checked on every call, at the start that
  the width would get, and the check is proved right. A match is also proved to mean that each row
  is the one below it, reflected and moved by half the colors' step.
- A start moves diamonds up and down, but not sideways. If the edges cut them differently wherever
  she starts, the page says so, and offers a width where they match. That's checked by trying each
  start, and the check is proved right. It says nothing if some start makes the edges look alike, or
  if a mirrored design's edge just passes over a short color.

### The three measures

- A repeat measures 6 to 600 inches and makes 10 to 500 chains, and a skein holds 40 to 2,000 yards.
  These belong to the plan, and outlast repainting.
- It's proved that neither they nor "I'm on skein" change the blanket, its start or the recovery
  ([review.stet](site/src/rules/work/review.stet)). They never bring up "The plan has changed".
- The work has its own copy of them. Whenever the plan has the work's cells and pots, the work takes
  each one that's filled in on Plan, and otherwise it keeps its own. It's proved that passing them
  on does just that ([project.stet](site/src/rules/project.stet)). That it's done at every change,
  as a save opens, and for that yarn's entry in "Yarns", is only tested.
- Emptying a field while the plan has that yarn empties that one number for the work. Picking a
  sample again empties none. "Check it against the new plan" takes the plan's numbers, even empty
  ones.

### The foundation chain

- The foundation is a chain for each stitch of the width, and then one turn. It isn't a row, and
  isn't drawn, numbered or brushed. It's neither mentioned nor counted until "One repeat makes" is
  filled.
- The chains use the width, times the cells in a repeat, divided by "One repeat makes", to the
  nearest cell with a half going up. It's proved that "Begin the chain at cell 20…" gives the right
  cell, count and colors for that much yarn to end just where row 1 starts
  ([foundation.stet](site/src/rules/foundation.stet)).
- It's proved that "Uses 278 repeats" is the foundation and the rows, rounded up. The foundation
  comes from the skeins too, so filling in the number can move the joins, or add a skein. A join
  inside it is listed as "Foundation, chain 34" or "Foundation, in the turn", and isn't marked on
  the preview.

### Skeins

Skeins are counted once the inches and the yards are both filled. These rules are proved, for the
plan and for the work as the page reads it ([skeins.stet](site/src/rules/skeins.stet),
[measures.stet](site/src/rules/measures.stet)):

- A skein loses one repeat and 12 inches, and is good for the whole cells that remain. None is asked
  for more, no fewer skeins would do, and the yards to spare are right. On the hook, a color uses
  its painted length of yarn, however many stitches it made.
- Each skein but the last ends at the last change of color that it can reach, or where it runs out
  if the yarn has one color. Each join in the rows is at the first stitch to use the new skein, and
  working on from the cell that she's told gives the same colors as an unbroken yarn.
- She's asked to check the measures, in place of a count, just when it takes more than 99 skeins.
- With "I'm on skein" and "joined in row", the work counts that skein from where the color on that
  row's first stitch began, but never from before row 1 began.
- If her very first stitch is read as the color before the start, the first skein begins a cell
  earlier, unless a foundation already covers that cell.
- On Plan, "Make it 76 rows, for 3 skeins" is the longest shorter blanket that needs fewer skeins,
  at the start that this length would get. Once skeins are counted, it's offered whenever there is
  one.

These are only tested:

- "I'm on skein" doesn't affect the plan, and the work says when it needs more skeins than planned.
- "joined in row" refuses a row that isn't finished. If she lowers her count below that row, both
  fields are shown empty, and what they had is kept. Typing in either replaces it, and "I've worked
  rows" drops it.
- "I've worked rows" moves no join. "Start over" and "Check it against the new plan" keep the two
  fields, and "Start over with the new plan" empties them.

### Beginning the work, and starting over

- She begins by brushing a stitch, or by typing any number that "Rows finished" accepts, even the
  one that's there. The work then has its own copy of the plan, so trying other yarns or widths
  doesn't disturb it. Until then the chart follows the plan, and says so.
- A count begins the work as it's typed, and is taken once it's entered, so a reload in between
  keeps the old count. One above the blanket's length is refused with a message that gives the
  length. A count that's refused begins nothing.
- It's proved that "Start over" rubs out her marks, her recorded fixes and the warning about them,
  and nothing else of the work ([beginning.stet](site/src/rules/beginning.stet)). If that leaves
  nothing of hers, not even a typed count, the chart follows the plan again, which is only tested.

### Reading her marks

- It's proved that the reading keeps the yarn's order of colors, and that no other agrees with more
  of the marks, or with as many by slipping less. If no mark differs from the plan, the reading is
  the plan ([tension.stet](site/src/rules/tension.stet)). No proof can say that it's what she really
  did.
- It's proved that just the marks that it can't explain are pointed out, and that every color whose
  length changed is listed, once and in order ([review.stet](site/src/rules/work/review.stet)).
- Stitches that she doesn't brush are taken to be even, and a slip is put as late as the marks
  allow. So she should brush from the bottom up. Marks above "Rows finished" are hidden and kept.

### Working and recording a recovery

- It's proved that working just the listed fixes gives the recovery's rows, if she carries on from
  where the page reads her to be, and works every other color as it comes. So is that each fix names
  a color that she hasn't begun, with its painted length, and that after "There's nothing to fix",
  even work gives the rest of the plan ([review.stet](site/src/rules/work/review.stet),
  [changes.stet](site/src/rules/changes.stet)).
- Only "I've worked rows" records fixes. It's proved that it records all that she was given, adds no
  others, and keeps the fixes and marks in her finished rows. The one exception is that it paints
  over marks that no tension explains, if they would get the rows misread
  ([recording.stet](site/src/rules/work/recording.stet)).
- That button takes any rows above her count to have been unraveled, and drops their marks and
  fixes. That the new rows are then read as the recovery, with no new slip, is only tested.
- A change of the same run as a recorded fix, by the same amount, is listed as made "to recover",
  and gets no ring. It's proved that every other change is a slip, and that those aren't
  ([recorded.stet](site/src/rules/recorded.stet)). A fix keeps to its run even if brushing moves
  that by less than half a repeat. It reads as a slip if its run has been repainted, or if it was
  worked before the page recorded fixes.
- Rows that she adds to "Rows finished" are read as even work. It's proved that a new count is noted
  for a warning just when it's higher and takes in a row where a listed fix begins
  ([warning.stet](site/src/rules/work/warning.stet)). The warning itself is only tested. It tells
  her to Undo, and to press the button once its rows are done. It stays, even over a reload, until
  she changes the count, presses that button, starts over, or takes a plan that's too short for
  those rows.

### Changing the plan after she has begun

It's proved that "Check it against the new plan" keeps her marks and her recorded fixes. Unless she
has chosen another start, it's also proved that the same yarn keeps the start that she used, and
that a corrected one starts in the same color if it still has it. Unless either yarn is all one
color, that's with as many stitches of it left, or at the first stitch of a run that's too short for
that ([moving.stet](site/src/rules/work/moving.stet), [places.stet](site/src/rules/places.stet)). A
color that's split between the repeat's two ends is one run. The plan takes that start, and so may
be off center.

The rest is only tested:

- If only lengths have changed, her run is the one with the same place in the order. Otherwise it's
  the run from which the most colors still come in their old order. Of several, it's the one that
  puts her start nearest its old cell, counting from either end of the repeat.
- That can be the wrong run if the colors come round twice in the repeat, or if she adds a run of
  her color next to her own. If she paints her run out, it's another of that color. She can then
  move the start on Plan.
- If her color is gone, the note says so, and the start keeps its cell's number. A pot that has a
  new name and a new look, in a yarn with other cells, is said to be gone too, though her start and
  her marks go by the pot.

### Her list of yarns

- "Yarns" keeps a plan when she leaves it by picking another, or by "Go back to its plan". It
  doesn't keep one that has a sample's cells and pots or is all one color, nor a yarn that only her
  work still has.
- It's proved that keeping a plan puts it first, in place of any with the same cells and pots, and
  that the others stay in their order but for the oldest of nine
  ([stash.stet](site/src/rules/stash.stet)). She's told when that one is dropped, and Undo puts it
  back. If it's the very one that she picked, she has it as her plan, and it's listed again when she
  leaves it.
- Picking an entry brings back its whole plan, and leaves her marks and her count of rows alone.
  Picking the entry for the yarn that she's on does nothing, even if she has changed its width
  since.

### Saving

- Saves outlast a killed browser, since they're in Stet's `:unsent` storage. After a kill, the page
  may show an older state for a moment. [A script](test/killed_browser.mjs) tests that by killing
  Chromium two seconds after each change. Other browsers and a power cut aren't tested.
- An older copy never replaces newer work. What earlier versions saved in `:local` is never changed,
  and opens only while nothing newer has been saved. A tab that has missed another's changes catches
  up at its next change, and asks her to make that again.

## Known limits

- The page can move under a press or a stroke, as when the press ends her typing or her painting
  changes the preview. The press then misses, or changes the wrong cells. Pinching the cells to
  enlarge them paints them.
- The offer of fewer skeins may not hold for a blanket that's begun, which keeps its old start.
  After she takes it, Plan and "Row by row" can give another start than hers, and neither warns her.
- While "One repeat makes" is empty, the count of skeins leaves out the chain, and doesn't say so.
  The first skein can then run short.
- A slip that's brushed below a recorded recovery can be canceled by one that she never brushed. The
  page then says that there's nothing to fix, though she may still be out of step.
- Ctrl+Z in a number field undoes only the text. The page keeps the number that she last entered
  until she leaves the field.
- A save that can't be read opens as Rose garden, with no message.

## The code

| Where | What's there |
|-|-|
| site/src/rules | The rules and their claims, with no state or markup. project.stet ties the plan, the work and "Yarns" together. |
| site/src/rules/work | The parts of work.stet: the review, recording a recovery, moving to another plan, the warning and the example. |
| site/src/rules/proofs | The longer lemmas. |
| site/src/project.stet | Storage and Undo. |
| site/src/views | The screens. |
| site/src/*.json | Two old saves, for the tests. |

Tests are beside what they test, and share the two helpers.tests. A plan is saved in an older shape
than the code uses, so a new field of `Plan` or `Measures` also goes in
[saved_plan.stet](site/src/rules/saved_plan.stet). Stet can't compare saved types through that
conversion, so `stet accept` asks you to vouch for any change to them. Check first that the tests
still open the two old saves.

The page uses Stet's look, tabs, menus, tooltips, toasts, shortcuts, icons, undo, zoomable and
pagination. It leaves these parts out:

- It has no extra/data_table, since the slips, the joins and the rows are sentences in a fixed
  order.
- It has no extra/sortable, since the dye fixes the order of the colors.
- It has no widgets/dialog, since Undo takes the place of "Are you sure?".
- The tension chart scrolls, and doesn't use extra/zoomable, since a drag there has to brush.
