# Reviews

## 2027-01-09, of d7eb9a0

I drove the built page in Chromium with a real mouse and keys. I tried the foundation at its limits
and with odd numbers, joins in the foundation, "I'm on skein", changing the plan after beginning,
brushing an earlier row after a recovery, Undo, the print view, two tabs, a tab of the previous
version, full storage and a killed browser. On the largest blanket, no press took as much as a
second. I also worked 5,592 generated recoveries, up to three to a blanket, and each was read back
with no new slip. I saw no panic, no save lost without a message, and no proved claim fail.

Each case below begins on a fresh page.

### Bugs, worst first

**1. With exactly 8 rows finished, changing the plan moves them, and nothing says so.**
- Input: on "Check my tension", type 8 in "Rows finished", which already shows 8. On Plan, make the
  blanket 101 rows long. Go back, and brush row 1 as she worked it from cell 13: stitches 1 and 2
  Berry, and stitch 3 Blush.
- Right: "No drift so far", under the note that the plan has changed. That's what typing 9 gives.
  README.md says that changing the plan doesn't move the rows that she has worked.
- Seen: no note, and the chart starts at cell 8. It lists two slips in row 1, and says "Your colors
  are coming 5 stitches early" and "Work 5 colors a little tighter", which would put a perfect
  blanket out of step. Picking Woodland in place of changing the length replaces her chart too.

**2. Correcting a color that's split between the two ends of the repeat moves her worked rows.**
- Input: paint cells 29 and 30 Cream, and make the blanket 58 rows long. Row 1 starts at cell 29,
  "with 7 stitches of Cream left". Brush row 1's stitch 7 Cream and stitch 8 Blush: "No drift so
  far". On Plan, press + on the first Cream, at cell 1. Then press "Check it against the new plan".
- Right: 7 stitches of Cream are still left, and there's no drift. Pressing + on the Cream at cell 29
  makes the same yarn, and gives that answer. README.md says that a corrected yarn starts at the same
  place in the same color.
- Seen: row 1 starts "with 8 stitches of Cream left". The page lists "Row 1, stitch 8: Cream ran 1
  stitch short", says that she's 1 stitch early, and gives a fix that she doesn't need.

**3. The press that ends her typing can miss its target, or brush another stitch.** This one is small.
- Input: type 75 in "One repeat makes", and without Enter click the middle of "Start a stitch later".
- Right: row 1 starts at cell 14.
- Seen: the button moves away as the words about the chain appear, and the start stays at cell 13. It
  was so at 390, 1,400 and 1,920 pixels wide. Likewise, type 20 in "Rows finished" and click row 3,
  stitch 20 of the chart: row 15 is brushed, and listed as a slip.

### For the owner to decide

These follow what README.md says, or it leaves them open. I saw each one, and each could hurt her.

- **The work can keep old measures, with no note.** Type 10 in "Rows finished", and then 108 inches
  and 400 yards. Lengthen a color, correct the skein to 236 yards, and shorten the color again. Plan
  says 4 skeins, first joined in row 26. "Check my tension" says 3, first joined in row 44, which her
  skein can't reach. It doesn't show the measures that it uses, or offer the new plan. The number of
  chains is left behind in the same way: the first join is at row 26, stitch 12 on Plan, and at
  stitch 47 on the hook.
- **The offer of fewer skeins may not hold for a blanket that's begun.** With 108 inches, 231 yards
  and 30 rows finished, press "Make it 75 rows, for 3 skeins". Plan and "Row by row" now give the rows
  and joins for a start at cell 21, though she began at 13, and neither warns her. After "Check it
  against the new plan", it takes 4 skeins.
- **While "One repeat makes" is empty, the count leaves out the chain, and doesn't say so.** With 108
  inches and 832 yards it says "Buy 1 skein". With 75 chains, the same blanket takes 2.
- **A slip that's found after a recovery is canceled by one that she never brushed.** Press "Show me
  an example" and "I've worked row 9". Then brush row 7, stitch 16 Sage. The page adds "Row 9, stitch
  2: Blush ran 1 stitch short", and says "There's nothing to fix". That's right if she copied the
  written row. If she worked just the three listed fixes, she's still a stitch late.
- **Ctrl+Z in a number field undoes only the text.** Enter 75 and then 60 in "One repeat makes", and
  press Ctrl+Z. The field shows 75, but the chain is still for 60 until she leaves the field.
