// How a plan is saved.
//
// Saves have the number of chains beside the other two measures, and not among them. They're still
// written that way, so that old ones open, and a tab of an earlier version can read new ones.
part of plan

pub data SavedPlan {
  palette: Palette,
  yarn: Yarn,
  fold: Fold,
  start: Start,
  gauge: Gauge,
  measures: SavedMeasures = SavedMeasures {},
  chains_a_repeat: ChainCount? = none,
}

pub SavedPlan is Json

pub data SavedMeasures { repeat_inches: RepeatInches? = none, skein_yards: SkeinYards? = none }

pub Plan is StandIn {
  fn stand_in(self) -> SavedPlan {
    Plan { palette, yarn, fold, start, gauge, measures } = self
    Measures { repeat_inches, skein_yards, chains_a_repeat } = measures
    SavedPlan {
      palette,
      yarn,
      fold,
      start,
      gauge,
      measures: SavedMeasures { repeat_inches, skein_yards },
      chains_a_repeat,
    }
  }

  fn from_stand_in(take saved: SavedPlan) -> Plan? {
    SavedPlan { palette, yarn, fold, start, gauge, measures, chains_a_repeat } = take saved
    SavedMeasures { repeat_inches, skein_yards } = measures
    Plan {
      palette,
      yarn,
      fold,
      start,
      gauge,
      measures: Measures { repeat_inches, skein_yards, chains_a_repeat },
    }
  }
}

// Nothing is lost either way, and no saved plan is refused.
pub proof fn plans_read_back(plan: Plan, saved: SavedPlan) {
  claim Plan.from_stand_in(plan.stand_in()) == plan
  claim Plan.from_stand_in(saved) is some(opened) and opened.stand_in() == saved
}
