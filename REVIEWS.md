# Reviews

Of the bugs below, 3 and 6 are still open, and 1, 2, 4 and 5 are fixed. Of the owner's questions, two
are settled in README.md: the work's old measures, and the recovery that's asked for again.

## 2027-01-09, of d7eb9a0

I drove the built page in Chromium with a real mouse and keys. I tried the foundation at its limits
and with odd numbers, joins in the foundation, "I'm on skein", changing the plan after beginning,
brushing an earlier row after a recovery, Undo, the print view, two tabs, a tab of the previous
version, full storage and a killed browser. On the largest blanket, no press took as much as a
second. I also worked 5,592 generated recoveries, up to three to a blanket, and each was read back
with no new slip. I saw no panic, no save lost without a message, and no proved claim fail.

Each case below begins on a fresh page.

### Bugs, worst first

**1. With exactly 8 rows finished, changing the plan moves them, and nothing says so.**
- Input: on "Check my tension", type 8 in "Rows finished", which already shows 8. On Plan, make the
  blanket 101 rows long. Go back, and brush row 1 as she worked it from cell 13: stitches 1 and 2
  Berry, and stitch 3 Blush.
- Right: "No drift so far", under the note that the plan has changed. That's what typing 9 gives.
  README.md says that changing the plan doesn't move the rows that she has worked.
- Seen: no note, and the chart starts at cell 8. It lists two slips in row 1, and says "Your colors
  are coming 5 stitches early" and "Work 5 colors a little tighter", which would put a perfect
  blanket out of step. Picking Woodland in place of changing the length replaces her chart too.

**2. Correcting a color that's split between the two ends of the repeat moves her worked rows.**
- Input: paint cells 29 and 30 Cream, and make the blanket 58 rows long. Row 1 starts at cell 29,
  "with 7 stitches of Cream left". Brush row 1's stitch 7 Cream and stitch 8 Blush: "No drift so
  far". On Plan, press + on the first Cream, at cell 1. Then press "Check it against the new plan".
- Right: 7 stitches of Cream are still left, and there's no drift. Pressing + on the Cream at cell 29
  makes the same yarn, and gives that answer. README.md says that a corrected yarn starts at the same
  place in the same color.
- Seen: row 1 starts "with 8 stitches of Cream left". The page lists "Row 1, stitch 8: Cream ran 1
  stitch short", says that she's 1 stitch early, and gives a fix that she doesn't need.

**3. The press that ends her typing can miss its target, or brush another stitch.** This one is small.
- Input: type 75 in "One repeat makes", and without Enter click the middle of "Start a stitch later".
- Right: row 1 starts at cell 14.
- Seen: the button moves away as the words about the chain appear, and the start stays at cell 13. It
  was so at 390, 1,400 and 1,920 pixels wide. Likewise, type 20 in "Rows finished" and click row 3,
  stitch 20 of the chart: row 15 is brushed, and listed as a slip.

### For the owner to decide

These follow what README.md says, or it leaves them open. I saw each one, and each could hurt her.

- **The work can keep old measures, with no note.** Type 10 in "Rows finished", and then 108 inches
  and 400 yards. Lengthen a color, correct the skein to 236 yards, and shorten the color again. Plan
  says 4 skeins, first joined in row 26. "Check my tension" says 3, first joined in row 44, which her
  skein can't reach. It doesn't show the measures that it uses, or offer the new plan. The number of
  chains is left behind in the same way: the first join is at row 26, stitch 12 on Plan, and at
  stitch 47 on the hook.
- **The offer of fewer skeins may not hold for a blanket that's begun.** With 108 inches, 231 yards
  and 30 rows finished, press "Make it 75 rows, for 3 skeins". Plan and "Row by row" now give the rows
  and joins for a start at cell 21, though she began at 13, and neither warns her. After "Check it
  against the new plan", it takes 4 skeins.
- **While "One repeat makes" is empty, the count leaves out the chain, and doesn't say so.** With 108
  inches and 832 yards it says "Buy 1 skein". With 75 chains, the same blanket takes 2.
- **A slip that's found after a recovery is canceled by one that she never brushed.** Press "Show me
  an example" and "I've worked row 9". Then brush row 7, stitch 16 Sage. The page adds "Row 9, stitch
  2: Blush ran 1 stitch short", and says "There's nothing to fix". That's right if she copied the
  written row. If she worked just the three listed fixes, she's still a stitch late.
- **Ctrl+Z in a number field undoes only the text.** Enter 75 and then 60 in "One repeat makes", and
  press Ctrl+Z. The field shows 75, but the chain is still for 60 until she leaves the field.

## 2027-01-09, of b885030

This second review of the same code looked where the first didn't. In Chromium I tried touch on
phones of 360 to 540 pixels (emulated, and not on a real one), pressing things twice, strokes that
end outside the yarn or the chart, repainting a begun yarn, odd names for colors, a full "Yarns" on a
small screen, printing in dark mode, and a save cut short. I checked 243 generated plans against a
model of my own: the preview, the middle color, the chain, the joins and the written rows. On 94 of
them I worked the recovery too. All agreed, and I saw no panic and no proved claim fail.

Each case below begins on a fresh page. The bugs above are still open.

### Bugs, worst first

**4. Adding a color that she missed moves her start, just after the page says that it won't.**
- Input: on "Check my tension", brush row 1's stitch 2 Berry and stitch 3 Blush: "No drift so far".
  On Plan, press + on the first Cream three times, and paint cells 6 to 8 Charcoal. Go back. The note
  says that the new plan "will start where you did". Press "Check it against the new plan".
- Right: row 1 still starts with 2 stitches of Berry left, which is now cell 16, and there's no
  drift. Berry and both of her marks are as they were, and README.md says that changing the plan
  doesn't move the rows that she has worked.
- Seen: row 1 starts "at cell 13, with 5 stitches of Berry left". The page lists "Berry ran 3
  stitches short", says that she's 3 stitches early, and gives 3 fixes, which would put a perfect
  blanket out of step. "Row by row" takes the wrong start too.
- Changing only lengths can do it too. After the same two marks, press + on the first Cream once,
  and paint cell 31 Cream: she's "1 stitch early". Making that same yarn with + and − alone gives no
  drift. Unlike in bug 2, she didn't begin in the color that's split.

**5. On a phone, scrolling from the width slider changes the blanket's width.**
- Input: at 390 pixels, put a finger on the slider, three quarters of the way along, and swipe
  straight up to reach "Center the design". The slider spans nearly the whole screen.
- Right: the page scrolls, and the blanket stays 89 wide. A swipe that begins on the yarn or the
  chart changes nothing.
- Seen: the page scrolls, and "Diamonds at 89 stitches" becomes "Scatter at 155 stitches", with the
  preview out of sight. It's saved, and the start and "Row by row" are now for 155. Undo brings 89
  back, if she notices before a reload.

**6. Painting moves the page under her finger, and so changes the wrong cells.** This one is small.
It's like bug 3, but needs no typing.
- Input: on a phone of 430 by 850 pixels, pick the blank yarn, and scroll down 250 pixels, so that the
  preview and the cells both show. Drag straight across the middle of cells 1 to 5.
- Right: cells 1 to 5 are Berry.
- Seen: the cells jump up at the first touch, and cell 1 and cells 16 to 20 are painted. It was so
  at 428 to 540 pixels wide, and not at 360 to 414.
- Likewise at 390 pixels, set "Stitches in the repeat" to 31, and tap − on the first Cream twice
  without moving. Cream should go from 5 to 3. It goes to 4, and the second Blush loses a stitch. On
  a fresh page, with a finger or a mouse, the second of two presses on Cream's + misses it.

### For the owner to decide

- **A recovery that she worked is asked for again, unless she presses its button.** Press "Show me
  an example", and then type 9 in "Rows finished" in place of pressing "I've worked row 9". The page
  says that she's still 3 late, and gives 3 more fixes. If she worked the first three, these put her
  3 early. Nor can she record part of a recovery. At 29 wide, brush row 8, stitch 20 Sage: there are
  9 fixes over rows 9 and 10, and typing 9 after the first of those rows asks for all 9 again.
- **Pinching the cells to enlarge them paints them.** At 390 pixels, spreading two fingers from cells
  7 and 9 didn't zoom, and made cells 4 to 9 Berry.
- **A save that can't be read opens as Rose garden, with no message.** I cut one short by hand, and
  found no way for the page to make one. After the next change, its text is still in the browser's
  storage, but the page never mentions it.
