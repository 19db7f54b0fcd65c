// A count of skeins, and where to join each one.
import ../rules/plan { Plan }
import ../rules/skeins { Join, SkeinCount, max_skeins }
import ./pots { Swatch }

// `verb` opens the sentence that gives the count, and `extra` of its skeins weren't planned.
pub view Joins(plan: Plan, count: SkeinCount, verb: Str, extra: Int = 0) {
  match count {
    :unmeasured => return
    :too_many => <p id="too-many" class="note" role="status">
      "That would take more than {max_skeins} skeins. Please check the measures."
    </p>
    :counted(tally) => {
      <p id="skeins" class="lede" role="status">
        "{verb} {tally.skeins.with_noun("skein")}, "
        "with about {tally.spare_yards.with_noun("yard")} to spare."
        if extra > 0 { " That's {extra} more than planned." }
      </p>
      if not tally.joins.is_empty() {
        <ol id="joins" class="changes">
          for join in tally.joins key join.skein {
            <li>
              <Swatch dye={plan.palette.dyes[plan.yarn.shade_at(join.position)]}/>
              <span><b>"{plan.place_of(join.slot)}: "</b> {describe(join, plan)}</span>
            </li>
          }
        </ol>
      }
    }
  }
}

fn describe(join: Join, plan: Plan) -> Text {
  if plan.yarn.is_solid() { return "join skein {join.skein}." }
  before = plan.palette.name(plan.yarn.shade_at(join.position - 1))
  after = plan.palette.name(plan.yarn.shade_at(join.position))
  "join skein {join.skein} where {before} turns to {after}, at cell {join.cell(plan.yarn) + 1}."
}
