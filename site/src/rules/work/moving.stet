// Moves the work to another plan, for "Check it against the new plan".
part of work

// Whether the marks would fall on the same stitches under another plan.
pub fn Work.fits(self, plan: Plan) -> Bool {
  plan.fold.width == @plan.fold.width and plan.fold.turn == @plan.fold.turn
}

// A new length or yarn would be centered afresh, but her first row has already been worked. So the
// result keeps the start that she used, unless she has chosen another.
pub fn Work.moved_to(self, plan: Plan) -> Work {
  claim result.plan == Plan { ..plan, start: result.plan.start }
  claim if @fits(plan) { result.marks == @marks and result.joined == @joined }
  claim if @fits(plan) {
    result.recorded.map(it => it.fix) == @recorded.map(it => it.fix)
  }

  claim if plan.start != @plan.start { result.plan == plan }

  // With the same yarn, the first stitch is where it was, unless she has asked for another start.
  claim if @fits(plan) and plan.yarn == @plan.yarn and plan.start == @plan.start {
    result.plan.blanket().start == @plan.blanket().start
  }

  // With any yarn that still has her color, she starts with as much of it left as there can be.
  claim if @fits(plan)
      and plan.start == @plan.start
      and plan.yarn.cells.has(@plan.yarn.dyed(@plan.blanket().start)) {
    is_like_place(plan.yarn, result.plan.blanket().start, @plan.yarn, @plan.blanket().start)
  }

  if not @fits(plan) { return Work.fresh(plan) }
  recorded = @recorded.map(record => {
    Recorded { ..record, cell: same_place_in(plan.yarn, @plan.yarn, record.cell) }
  })

  rows_done = min(@rows_done, plan.fold.rows)
  Work { ..self, plan: @with_her_start(plan), rows_done, recorded }.without_warning_of_lost_rows()
}

// Another plan, made to start where she did, unless she has chosen another start for it.
pub fn Work.with_her_start(self, plan: Plan) -> Plan {
  begun_at = same_place_in(plan.yarn, @plan.yarn, @plan.blanket().start)
  if plan.start != @plan.start or plan.blanket().start == begun_at { return plan }
  Plan { ..plan, start: :at(begun_at) }
}

// The name of the color that she began in, if another plan's yarn doesn't have it. A pot that has
// both another name and another look holds another color, unless the cells are all as they were.
pub fn Work.lost_color(self, plan: Plan) -> Text? {
  claim if result is none { plan.yarn.cells.has(@plan.yarn.dyed(@plan.blanket().start)) }

  shade = @plan.yarn.shade_at(@plan.blanket().start)
  (hers, now) = (@plan.palette.dyes[shade], plan.palette.dyes[shade])
  is_her_pot = plan.yarn == @plan.yarn or now.name == hers.name or now.hex() == hers.hex()
  if is_her_pot and plan.yarn.cells.has(shade) { none } else { @plan.palette.name(shade) }
}
