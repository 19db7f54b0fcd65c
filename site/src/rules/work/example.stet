// The marks of "Show me an example".
part of work

// It keeps to this many of her newest rows, so that its slips are close together on the chart.
const example_rows = 8

// How far through those rows each slip comes. With all eight, that's a quarter of the way along the
// third, halfway along the fifth and a quarter along the sixth, so the drift is seen to build up.
// They're shares of the whole, so that fewer rows still have room for all three.
const example_percents = [28, 56, 66]

// Some tight crochet to look at: at three places, a color lasts a stitch too long.
pub fn Work.with_example(self) -> Work {
  var work = self
  blanket = @plan.blanket()
  span = min(@rows_done, example_rows) * @plan.fold.stride()
  for percent in example_percents {
    shades = follow_marks(blanket, work.marks, @slots_done()).map(at => @plan.yarn.shade_at(at))
    near = @slots_done() - span + span * percent / 100
    if runs_of(shades).first_where(run => run.from >= near) is some(run) {
      work.marks[run.from] = shades[run.from - 1]
    }
  }

  work
}
