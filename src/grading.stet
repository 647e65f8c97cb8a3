// Decides what the report says of a group: how it's anchored, and each grade and remark. Its tables
// and its list of hardest routes are both printed from this, so they can't disagree.
import ./anchoring { Anchoring, Disagreement }
import ./posted { Posted }
import ./ratings { Ranking, Rating }
import ./scale { Level, Scale }
import ./tallies { Flag }

// What a group's grades are measured from. Unless it's anchored, that's its own average.
pub type Basis = nothing_posted | no_anchors | anchored(Anchoring)

pub type Remark = flagged(Flag) | disputed(Disagreement)

// A climber or a route, with its grade.
pub data Graded {
  rating: read Rating,
  level: Level,  // The estimate plus the group's shift.
  grade: Text,
  posted_grade: Str?,
  remark: Remark?,
}

// Both lists are in the ranking's order.
pub data Group { ranking: read Ranking, basis: Basis, climbers: List<Graded>, routes: List<Graded> }

const no_shift = Level { hundredths: 0 }

pub fn of(ranking: Ranking, scale: Scale, posted: Posted?) -> Group {
  if posted is some(tags) { return with_posted(ranking, scale, tags) }

  Group {
    ranking,
    basis: :nothing_posted,
    climbers: ranking.climbers.map(climber => grade(climber, no_shift, scale)),
    routes: ranking.routes.map(route => grade(route, no_shift, scale)),
  }
}

fn with_posted(ranking: Ranking, scale: Scale, posted: Posted) -> Group {
  anchored = anchoring.of(ranking.routes, posted, scale)
  shift = anchored?.shift else no_shift
  routes = ranking.routes.map(route => {
    var graded = grade(route, shift, scale)
    if posted.grades.get(route.name) is some(at) { graded.posted_grade = scale.grades[at].name }

    // A fit that didn't converge is no ground for disputing a posted grade. A flagged route never
    // disagrees, so this replaces no flag.
    if ranking.is_converged and anchoring.disagreement(route, shift, posted, scale) is some(way) {
      graded.remark = :disputed(way)
    }

    graded
  })

  Group {
    ranking,
    basis: if anchored is some(found) { :anchored(found) } else { :no_anchors },
    climbers: ranking.climbers.map(climber => grade(climber, shift, scale)),
    routes,
  }
}

fn grade(rating: Rating, shift: Level, scale: Scale) -> Graded {
  level = shift.plus(rating.logits)
  remark = rating.tally.flag().map(flag => Remark.flagged(flag))
  Graded { rating, level, grade: scale.label(level), posted_grade: none, remark }
}
