import ./study { Study }

pub table Ribbon | title: Str     | terms: Str {
  sharp_eye      | "Sharp eye"    | "Find the rule with no wrong theory, and no clue from the shepherd."
  all_home       | "All home"     | "Get the whole flock into the fold."
  shortest       | "Shortest way" | "Get it there in the fewest moves, with no hint."
}

pub fn Ribbon.is_won_by(self, study: Study) -> Bool {
  match self {
    :sharp_eye => study.is_solved and study.is_unaided()
    :all_home => study.journey.has_come_home
    :shortest => study.journey.has_found_shortest
  }
}

pub fn count_won(study: Study) -> Int { Ribbon.all.count(ribbon => ribbon.is_won_by(study)) }
