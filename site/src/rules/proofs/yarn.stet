// Lemmas about the endless yarn.
part of yarn

pub proof fn whole_repeats_change_nothing(yarn: Yarn, repeats: Int) {
  claim every position: Int {
    yarn.dyed(position + repeats * yarn.size()) == yarn.dyed(position)
  }
}

pub proof fn same_cell_same_color(yarn: Yarn, one: Int, other: Int) {
  require (one - other).floor_mod(yarn.size()) == 0
  claim yarn.dyed(one) == yarn.dyed(other)
}

// A shift that leaves one repeat unchanged leaves all of the yarn unchanged.
pub proof fn repeats_everywhere(yarn: Yarn, shift: Int, position: Int) {
  require every cell in 0..yarn.size() { yarn.dyed(cell + shift) == yarn.dyed(cell) }
  claim yarn.dyed(position + shift) == yarn.dyed(position)

  whole_repeats_change_nothing(yarn, position.floor_div(yarn.size()))
}

pub proof fn whole_periods_change_nothing(yarn: Yarn, one: Int, other: Int) {
  require (other - one).floor_mod(yarn.period()) == 0
  claim yarn.dyed(one) == yarn.dyed(other)

  repeats_again(yarn, yarn.period(), min(one, other), (other - one).abs() / yarn.period())
}

proof fn repeats_again(yarn: Yarn, shift: Int, position: Int, times: Int) {
  require times >= 0 and every cell in 0..yarn.size() { yarn.dyed(cell + shift) == yarn.dyed(cell) }
  claim yarn.dyed(position + times * shift) == yarn.dyed(position)

  if times > 0 {
    repeats_again(yarn, shift, position, times - 1)
    repeats_everywhere(yarn, shift, position + (times - 1) * shift)
  }
}

// A color that lasts for a whole repeat is the yarn's only one.
pub proof fn long_color_is_solid(yarn: Yarn, from: Int) {
  require yarn.is_plain(from, from + yarn.size())
  claim yarn.has_one_color()

  prove every cell, shade in yarn.cells { shade == yarn.dyed(from) } by {
    prove yarn.dyed(from + (cell - from).floor_mod(yarn.size())) == shade
  }
}

// A color at both ends of the painted repeat is a single run along the yarn.
proof fn ends_join_up(yarn: Yarn, first_ends: Int, last_begins: Int) {
  require is_stretch(yarn.cells, 0, first_ends) and is_stretch(yarn.cells, last_begins, yarn.size())
  require first_ends <= last_begins and yarn.cells[0] == yarn.cells[yarn.size() - 1]
  claim yarn.lasts_until(last_begins, yarn.size() + first_ends)
  claim yarn.dyed(last_begins - 1) != yarn.dyed(last_begins)
}

// Each repeat has the same runs.
pub proof fn run_comes_again(yarn: Yarn, run: Run, from: Int) {
  require yarn.has_run(run) and (from - run.from).floor_mod(yarn.size()) == 0
  claim yarn.dyed(from) == run.shade and yarn.dyed(from - 1) != run.shade
  claim yarn.lasts_until(from, from + run.length)

  prove every at in from - 1..=from + run.length {
    yarn.dyed(at) == yarn.dyed(at - from + run.from)
  }
}

proof fn run_is_listed(yarn: Yarn, runs: [Run], other: Run) {
  require yarn.has_run(other)
  require yarn.has_one_color() or every run in runs { yarn.has_run(run) }
  require every cell in 0..yarn.size() {
    if yarn.dyed(cell - 1) != yarn.dyed(cell) {
      any run in runs { run.from == cell }
    }
  }

  claim any run in runs { run.shade == other.shade and run.length == other.length }

  spec cell = other.from.floor_mod(yarn.size())
  run_comes_again(yarn, other, cell)
}

// Only a shift by whole periods leaves the yarn unchanged.
pub proof fn only_periods_repeat(yarn: Yarn, shift: Int) {
  require every cell in 0..yarn.size() { yarn.dyed(cell + shift) == yarn.dyed(cell) }
  claim shift.floor_mod(yarn.period()) == 0

  spec rest = shift.floor_mod(yarn.period())
  prove every cell in 0..yarn.size() { yarn.dyed(cell + rest) == yarn.dyed(cell) } by {
    whole_periods_change_nothing(yarn, cell + rest, cell + shift)
  }
}
