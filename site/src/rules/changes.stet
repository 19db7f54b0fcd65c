// The colors that last longer or shorter than they were painted: past slips, and coming fixes.
import json { Json }
import ./fold { Blanket, Row }
import ./recovery { Recovery, drift_left, drift_shrinks, is_steered, is_steered_at }
import ./yarn { Run, Shade, Yarn, is_stretch, runs_of }

part proofs/changes

// A color that fills the slots `from..to`, which is `extra` more than the yarn's painted length.
pub data Change { shade: Shade, from: Int, to: Int, painted: Int, extra: Int }
pub Change is Json

// In these, a strand has the position of each slot, after that of the slot before the first.
pub spec fn cells_used(strand: [Int], from: Int, to: Int) -> Int {
  if to < strand.size { strand[to] - strand[from] } else { strand[to - 1] + 1 - strand[from] }
}

pub spec fn is_change(yarn: Yarn, strand: [Int], change: Change) -> Bool {
  (from, to) = (change.from + 1, change.to + 1)
  is_stretch(strand.map(position => yarn.dyed(position)), from, to)
    and change.shade == yarn.dyed(strand[from])
    and change.extra == to - from - cells_used(strand, from, to)
    and change.extra != 0
    and (yarn.has_one_color() or any run: Run {
      yarn.has_run(run)
        and run.from <= strand[from] < run.from + run.length
        and run.length == change.painted
    })
}

// Every color that's changed is listed, once and in order, and nothing else is.
pub spec fn are_the_changes(yarn: Yarn, strand: [Int], changes: [Change]) -> Bool {
  (every change in changes { is_change(yarn, strand, change) })
    and (every at in 1..changes.size { changes[at - 1].to <= changes[at].from })
    and every from in 0..strand.size {
      every to in from + 1..=strand.size {
        if is_stretch(strand.map(position => yarn.dyed(position)), from, to)
            and cells_used(strand, from, to) != to - from {
          any change in changes { change.from + 1 == from }
        }
      }
    }
}

// Finds each color that takes a different number of slots from the cells that it uses.
pub fn changes_in(blanket: Blanket, positions: [Int]) -> List<Change> {
  claim are_the_changes(blanket.yarn, [blanket.start - 1] + positions, result)

  // The very first stitch can slip, so this begins one slot before it.
  strand = [blanket.start - 1] + positions
  shades = strand.map(position => blanket.yarn.shade_at(position))
  prove shades == strand.map(position => blanket.yarn.dyed(position))
  runs = runs_of(shades)
  var changes = List<Change>()
  for at, run in runs {
    invariant every change in changes { is_change(blanket.yarn, strand, change) }
    invariant every later in 1..changes.size { changes[later - 1].to <= changes[later].from }
    invariant if changes.last() is some(change) {
      at > 0 and change.to < runs[at - 1].from + runs[at - 1].length
    }

    invariant every seen in runs[..at] {
      cells_used(strand, seen.from, seen.from + seen.length) == seen.length
        or any change in changes { change.from + 1 == seen.from }
    }

    if change_in(blanket.yarn, strand, run) is some(change) { changes.push(change) }
  }

  prove every from in 0..strand.size {
    every to in from + 1..=strand.size {
      if is_stretch(shades, from, to) {
        any run in runs { run.from == from and run.length == to - from }
      }
    }
  }

  changes
}

fn change_in(yarn: Yarn, strand: [Int], run: Run) -> Change? {
  spec end = run.from + run.length
  proved require is_stretch(strand.map(position => yarn.dyed(position)), run.from, end)
  proved require run.shade == yarn.dyed(strand[run.from])
  claim (result is none) == (cells_used(strand, run.from, end) == run.length)
  claim if result is some(change) {
    is_change(yarn, strand, change) and change.from + 1 == run.from and change.to + 1 == end
  }

  to = run.from + run.length
  used = (strand.get(to) else strand[to - 1] + 1) - strand[run.from]
  if used == run.length { return none }
  painted = yarn.run_at(strand[run.from]).length
  Change { shade: run.shade, from: run.from - 1, to: to - 1, painted, extra: run.length - used }
}

// The first slot whose color is different because of this change.
pub fn Change.shows_at(self) -> Int { min(@to, @to - @extra) }

// The color at a slot, for someone who has only the yarn and the list of fixes. She's at the slot
// `from` and at `position` on the yarn. She works each color until it runs out, unless a fix says
// how many stitches to make it last.
pub spec fn color_by_the_fixes(
  yarn: Yarn,
  fixes: [Change],
  position: Int,
  from: Int,
  slot: Int,
) -> Shade {
  decreases max(slot - from + 1, 0)

  left = yarn.stitches_left(position)
  length = if fixes.first_where(fix => fix.from == from) is some(fix) {
    max(fix.painted + fix.extra, 1)
  } else {
    left
  }

  if slot < from + length { return yarn.dyed(position) }
  color_by_the_fixes(yarn, fixes, position + left, from + length, slot)
}

// Whether that gives a row's stitches and its turn, when she carries on from the worked slots.
pub spec fn is_worked_by_the_fixes(
  yarn: Yarn,
  fixes: [Change],
  worked: [Int],
  first_slot: Int,
  row: Row,
) -> Bool {
  hook = worked.size - 1
  hook >= 0 and every along, shade in row.stitches + row.turn {
    shade == color_by_the_fixes(yarn, fixes, worked[hook], hook, first_slot + along)
  }
}

// A fix names a whole color that hasn't been begun, with its painted length. It asks for one stitch
// more if the colors are early and one fewer if they're late, and never for none at all. The
// difference shows before the blanket ends.
pub spec fn is_fix(yarn: Yarn, positions: [Int], done: Int, drift: Int, fix: Change) -> Bool {
  0 < done <= fix.from < positions.size - 1
    and yarn.dyed(positions[fix.from - 1]) != fix.shade
    and yarn.dyed(positions[fix.from]) == fix.shade
    and yarn.dyed(positions[fix.from] - 1) != fix.shade
    and yarn.lasts_until(positions[fix.from], positions[fix.from] + fix.painted)
    and fix.extra == (if drift > 0 { 1 } else { -1 })
    and fix.from + fix.painted + min(fix.extra, 0) < positions.size
    and fix.from < fix.to
    and fix.to == min(fix.from + fix.painted + fix.extra, positions.size)
}
