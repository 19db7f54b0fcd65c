# Yarn Pooling

Paint one repeat of a variegated yarn, and this page folds it back and forth into rows of every
width, to find the blankets where it pools into diamonds or stripes. It runs in the browser with no
server, and keeps your work there. It's written in Stet, whose pages are experimental.

- **Plan.** Paint a cell for each stitch that a color makes, and say how much yarn a turn uses. Pick
  a width from the shelves of diamonds, stripes and scatter, and a color for the middle. The page
  tells you where in the yarn to start. Say how many chains a repeat makes, and it tells you where
  to begin the foundation chain too. Give it the length of a repeat and of a skein, and it says how
  many skeins to buy, where to join each one, and how many rows would take fewer.
- **Row by row** writes the pattern out with its joins, to follow or to print.
- **Check my tension.** Say how many rows you've finished, and brush any stitch that came out a
  different color. The page shows where you slipped, and which colors to make a stitch longer or
  shorter to get back in step. "Show me an example" tries it without any crochet. It also counts
  the skeins for the blanket as you've worked it, and counts again if you joined one early.
- **Yarns** lists the last eight yarns that you painted and left, above the samples. Picking one
  brings back its whole plan, and leaves your marks and your count of rows alone.

The keys 1 to 8 pick a paint pot, the arrows move along the yarn or the chart, and Enter paints.
Ctrl+Z undoes a change, and Ctrl+Shift+Z redoes it.

    stet run --watch    # serves it at http://127.0.0.1:8080, with Node 22.15 or later
    stet test           # runs the tests, some of them in Chromium, and with --scripts kills one
    stet prove          # proves the claims
    stet release        # writes the site to site/dist

## The rules that it keeps

The *plan* is what's chosen on Plan. The *work* is the blanket on the hook, in "Check my tension",
and has its own copy of the plan. A *mark* is a stitch that she has brushed.

The proofs cover what the page works out. Showing it is only tested: the drawings, the printing, the
colors' names, the row and stitch numbers, and any words that aren't called proved below. So are
painting, saving, Undo, and that each field and button is tied to the right rule. That the page never
stops with an error is mostly only tested. [REVIEWS.md](REVIEWS.md) lists the known bugs.

**A foundation begun where the page says ends just where row 1 starts.**
It's a chain for each stitch of the width, and then one turn. The chains use the width, times the
cells in a repeat, divided by "One repeat makes", to the nearest cell with a half going up. It's
proved that "Begin the chain at cell 5, with 1 stitch of Cream left before Blush" gives the right
cell, count and colors for that much yarn. It's also proved that "Uses 278 repeats" is the foundation
and the rows, rounded up ([foundation.stet](site/src/rules/foundation.stet),
[plan.stet](site/src/rules/plan.stet)).

**Filling in "One repeat makes" changes no stitch of the blanket.**
It's proved that the blanket, and so its start, centering and repeat height, and the recovery are the
same whatever the number is ([work.stet](site/src/rules/work.stet)). That the field changes only that
number, and brings up no note that the plan has changed, is only tested.

**No skein is asked for more yarn than it's good for, and no fewer skeins would do.**
A skein loses one repeat and 12 inches, and is good for the whole cells that remain. Each but the
last ends at the last change of color that it can reach, or where it runs out if the yarn has one
color. On the hook, a color uses its painted length of yarn, however many stitches it made.
All of that is proved, for the plan and for her work as the page reads it, with or without "I'm on
skein" ([skeins.stet](site/src/rules/skeins.stet), [measures.stet](site/src/rules/measures.stet)).
So are the yards to spare, and that she's asked to check the measures only if it takes more than 99
skeins. "That's 1 more than planned" is only tested. The chain is counted only once "One repeat makes"
is filled. Until then, the first skein can run short.

**With the same yarn, her work never counts by a number that she has corrected.**
The work has its own copy of the two measures and the number of chains. Whenever the plan has the
work's cells and pots, the work takes each of the three that's filled in on Plan, whenever she typed it.
Otherwise it keeps its own. It's proved that passing them on does just that, and changes nothing else
about the work ([project.stet](site/src/project.stet)). That it's done at every change, and as a save
opens, is only tested. So are these:

- Emptying a field while the plan has that yarn empties that one number for the work. Picking a
  sample again empties none. "Check it against the new plan" takes the plan's numbers as they are,
  even if they're empty.
- That yarn's entry in "Yarns" takes the numbers too, so picking it can't bring back an old one.

**Each skein takes up at the very cell where the last left off.**
It's proved that each join in the rows is at the first stitch to use the new skein, and that working
on from the cell that she's told gives the same colors as an unbroken yarn. It's also proved that
nothing she types about skeins changes the start or the recovery. That "I've worked rows" moves no
join is only tested.

**"Make it 76 rows, for 3 skeins" is the longest shorter blanket that needs fewer skeins,**
at the start that this length would get. That's proved. So is that, once skeins are counted, there's
an offer whenever a shorter blanket needs fewer. A blanket that's already begun keeps its old start,
and so may not save the skein.

**Picking a yarn never loses one that she painted, except the oldest of nine, and then she's told.**
A plan is kept when she leaves it by picking from "Yarns", or by "Go back to its plan", unless its
cells and pots are a sample's or its cells are all one color. It's proved that keeping a plan puts
it first, in place of any with the same cells and pots, and that the others stay in their order but
for the oldest of nine ([stash.stet](site/src/rules/stash.stet)). That those buttons keep it, the
message, and that Undo puts the list back are only tested.

**Saves outlast a killed browser, and an older copy never replaces newer work.**
The project is saved in Stet's `:unsent` storage. What earlier versions saved in `:local` is never
changed, and opens only while nothing newer has been saved. This is only tested, with a script that
kills a real Chromium two seconds after each change ([killed_browser.mjs](test/killed_browser.mjs)).
Other browsers and a power cut aren't tested. After a kill, the page may show an older state for a
moment before the newest comes back.

**The preview follows the yarn stitch for stitch, including the yarn that's used in turning.**
It's proved that every stitch and turn has the color of the next cell of the yarn, and that the rows
alternate in direction ([fold.stet](site/src/rules/fold.stet)).

**The stated repeat height reproduces the same rows exactly.**
It's proved that each row has the same stitches, turn and direction as the one that many rows below
it, and that no fewer rows would do, though a short blanket may seem to repeat sooner
([repeat.stet](site/src/rules/repeat.stet)). The written rows, and how many times to work them, are
only tested.

**A recovery changes the lengths of colors, and never the number of stitches in a row.**
All of these are proved ([recovery.stet](site/src/rules/recovery.stet)):

- Every row keeps its width, and the worked stitches stay as they are. The colors keep their order
  with none dropped, and the recovery changes none by more than a stitch.
- Each new color makes up a stitch of the drift until there's none left. A color of one stitch is
  never cut, and no color is changed unless that shows before the blanket ends. If every color is one
  stitch long, late ones are stretched all the way round the repeat, or left alone if that wouldn't
  be over by the last row.
- Making up one stitch of drift takes at most a repeat of yarn and one more stitch. Once it's all
  made up, every later row is as it was planned.
- If it changes anything, the colors end up closer to the plan than they are now.
- No other way of giving colors a stitch more or less gets back by changing fewer of them.

"From row 10 on, the blanket is just as you planned it" is checked on every call, by comparing the
rows. What the page says when there's no such row is only tested.

**Working just the listed fixes gives the recovery's rows.**
That's proved for someone who carries on from where the page reads her to be, and works every other
color as it comes. It's also proved that each fix names a color that she hasn't begun, with its
painted length, and that after "There's nothing to fix", even work gives the rest of the plan
([work.stet](site/src/rules/work.stet), [changes.stet](site/src/rules/changes.stet)).

**"I've worked rows 3 to 4" records the recovery, and keeps the marks in her finished rows.**
Keeping the marks is proved, with one exception: marks that no tension explains are painted over if
they would get the rows misread. That the new rows are then read as the recovery is only tested.

**A recovery is only recorded whole, and she's warned if she counts its rows without it.**
Only that button records fixes, and it records them all. Rows that she adds to "Rows finished" are read
as even work. It's proved that raising the count is noted for a warning just when it takes in a row
where a listed fix begins, and that lowering it never is ([work.stet](site/src/rules/work.stet)). The
warning itself is only tested. It tells her to Undo, and to press the button once its rows are done. It
stays, even over a reload, until she changes the count, presses that button, starts over, or takes a
plan that's too short for those rows.

**Only a fix that she recorded is called a recovery. Every other change of length is a slip.**
"I've worked rows 3 to 4" records its fixes. A change of the same run of color, by the same amount,
is then listed as made "to recover", and gets no ring. It's proved that just those changes are left
out of the slips ([recorded.stet](site/src/rules/recorded.stet)), and that the button records the
fixes that she was given, adds no others, and keeps those in her finished rows. That it notes the
right run for each, so that working a recovery adds no slip, is only tested. So is that "Start over"
forgets the fixes.

**Changing the plan doesn't move the rows that she has worked.**
It's proved that "Check it against the new plan" keeps her marks. Unless she has chosen another
start, it's also proved that the same yarn keeps the start that she used, and that a corrected one
starts in the same color if it still has it. Unless either yarn is all one color, that's with as many
stitches of it left, or at the first stitch of a run that's too short for that
([places.stet](site/src/rules/places.stet)). A color that's split between the repeat's two ends is one
run. The plan takes that start, and so may be off center. The rest is only tested:

- Which run of that color is hers. If only lengths have changed, it has the same place in the order.
  Otherwise it's the run from which the most colors still come in their old order, and of several,
  the one that puts her start nearest its old cell, counting from either end of the repeat.
- That rule can pick the wrong run if the colors come round twice in the repeat, or she adds a run of
  her color next to her own. If she paints her run out, it picks another of that color. She can then
  move the start on Plan.
- If her color is gone, the note says so, and promises nothing. The start keeps its cell's number.
  A pot that has a new name and a new look, in a yarn with other cells, is said to be gone too, though
  her start and her marks go by the pot.
- The work has its own copy of the plan once she brushes a stitch, or types any number that "Rows
  finished" accepts, even the one that's there. Until then the chart follows the plan, and says so.

**Brushed stitches are read as well as any tension could explain them.**
The page's *reading* is its guess, from the marks, at how the yarn lay in her finished rows. It's
proved that the reading keeps the yarn's order of colors, and that no other agrees with more of the
marks, or with as many by slipping less. If no mark differs from the plan, the reading is the plan
([tension.stet](site/src/rules/tension.stet)). It's also proved that just the marks that it can't
explain are pointed out, and that every color whose length changed is listed, once and in order.
Which of two equally good readings it picks is only tested. No proof can say that the reading is
what she really did.

**Centering puts the middle of a color on the middle stitch of the middle row.**
Unless the start has been moved since, it's proved that the middle of that color's longest run is
there. If that color has been painted out, the longest run of any color takes its place
([design.stet](site/src/rules/design.stet)).
It's also proved that "Start row 1 at cell 13, with 2 stitches of Berry left before Blush" gives that
blanket's own cell, count and colors ([plan.stet](site/src/rules/plan.stet)).

**What it says about the edges is true of the rows.**
Two edges differ if one has a color that the other doesn't have within a row of it, leaving out the
first and last rows. "Left and right edges match" is checked on every call, at the start that the
width would get, and "The edges cut the diamonds differently, wherever you start" by trying each
start. Both checks are proved to give that answer. A match is also proved to mean that each row is
the one below it, reflected and moved by half the colors' step.

**Each width is listed under just one look: diamonds, stripes or scatter.**
That's proved. Which look a width should get is a judgment, and is only tested.

## What it assumes

- A repeat has up to 96 stitches in up to 8 colors. A blanket is 12 to 200 stitches wide and up to
  240 rows long. Every row, even the last, ends with a turn of 0 to 4 whole stitches' worth of yarn.
- Row 1 is at the bottom and is worked from right to left. A left-handed blanket is the mirror image.
- A row only counts as repeated if it's worked in the same direction, so a repeat height is even.
- A start can move diamonds up and down, but not sideways. At some widths the two edges cut them
  differently wherever you start, and the page says so and offers a width where they match. It
  says nothing if some start makes them look alike, as when a repeat's halves are nearly the same,
  or if a mirrored design's edge just passes over a short color.
- If the colors come round more than once in the painted repeat, give or take a stitch, the look
  goes by one lap of them. So 5, 5, 5 and 6 stitches of two colors pool like a repeat of 10½.
- Where a width or a length is even, the middle is the later of the two middle stitches or rows.
- Stitches that you don't brush are taken to be even. The page finds the least slipping that fits
  your marks, and puts it as late as they allow, so brush from the bottom up to see where it began.
- A recovery changes the fewest colors, even where changing more would be quicker. So if most colors
  are one stitch long and can't be cut, it can run out of rows where stretching them would get back.
- A "Rows finished" above the blanket's length is refused, with a message that gives the length.
- Marks above "Rows finished" are hidden and kept. But "I've worked rows 3 to 4" takes those rows to
  have been unraveled, and drops their marks and their recorded fixes.
- That button may paint over a stitch that no tension explains, where keeping it would get the rows
  misread.
- A recorded fix belongs to its run of color, even if brushing moves that run by less than half a
  repeat. "Check it against the new plan" keeps it, though it reads as a slip if that run has been
  repainted. So do fixes that were worked before the page recorded them.
- The work on the hook keeps its own copy of the plan, so trying other yarns or widths doesn't
  disturb it. "Start over" only rubs out the marks and forgets the recorded fixes. If that leaves
  nothing of hers, not even a typed count, the chart follows the plan again.
- A count begins the work as it's typed, and is taken once it's entered. So a reload in between keeps
  the work with its old count. A count that's refused begins nothing.
- Picking the entry for the yarn that you're on does nothing, even if you've changed its width since.
- If you pick the oldest of eight entries while you're on a ninth yarn, it's the one that's pushed
  out. You have it as your plan, and it's listed again when you leave it.
- A yarn that you repainted, and that only your work still has, isn't kept in "Yarns".
- A repeat measures 6 to 600 inches, and a skein holds 40 to 2,000 yards. Nothing is counted until
  both are filled, or above 99 skeins. They belong to the plan, and repainting leaves them.
- The measures and the number of chains never bring up "The plan has changed" by themselves.
- With "I'm on skein" and "joined in row", that skein is counted from where the color on that row's
  first stitch began, but never from before the blanket's start. They don't affect the plan.
- While that row isn't finished, both fields are empty and what they had is kept. Typing in either
  replaces it, and "I've worked rows" drops it. "Start over" and "Check it against the new plan" keep
  the two, and "Start over with the new plan" empties them.
- If the very first stitch is read as the color before the start, the first skein begins a cell
  earlier, unless a foundation already covers that cell.
- A repeat makes 10 to 500 chains. That number belongs to the plan, and repainting leaves it. Until
  it's filled, the foundation is neither mentioned nor counted, so the skeins allow nothing for it.
- The foundation isn't a row, and isn't drawn, numbered or brushed. But its yarn is counted in
  "Uses", and in the skeins, since the first would otherwise run out before its join. So filling in
  the number can move the joins, or add a skein.
- A join that falls in the foundation is listed as "Foundation, chain 34" or "Foundation, in the
  turn", and has no mark on the preview. "I'm on skein" is never counted from inside the foundation.
- A swipe up or down from the width slider only scrolls. A finger sets the width as it lifts from a
  tap, or once it has slid along. That's tested with Chromium's emulated touch, and not on a real phone.
- A tab that has missed another's changes catches up at its next change, and asks for that again.

## The code

site/src/rules has the rules and their claims, with no state or markup, and its proofs/ folder has
the longer lemmas. site/src/project.stet has what's saved and Undo, and site/src/views has the
screens. site/src/earlier_project.json is a save from before the move to `:unsent`, for the tests.

It uses Stet's look, tabs, menus, tooltips, toasts, shortcuts, icons, undo, zoomable and pagination.
It leaves these parts out:

- extra/data_table, since the slips, the joins and the rows are sentences in a fixed order, and not columns.
- extra/sortable, since the dye fixes the order of the colors.
- widgets/dialog, since Undo takes the place of "Are you sure?".
- extra/zoomable on the tension chart, where a drag has to brush. That chart scrolls instead.
