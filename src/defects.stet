// Joins consecutive bad readings into distinct defects.
import ./evidence { Observation, affects, is_bad, is_faulty, shows }
import ./findings { Finding, findings }
import ./standard { Fault, Grade, Standard }
import ./stretch { Stretch }
import ./survey { Survey }
import ./units { Metres }

pub data Defect {
  fault: Fault,
  stretch: Stretch,
  grade: Grade,  // The strictest of its findings'.
  worst: Finding,
}

pub spec fn is_in_order(defects: [Defect]) -> Bool {
  every later in 0..defects.size {
    every earlier in 0..later { defects[earlier].stretch.from <= defects[later].stretch.from }
  }
}

// Says that these indexes of defects are in order, with none repeated.
pub spec fn is_ascending(indexes: [Size]) -> Bool {
  every i in 1..indexes.size { indexes[i - 1] < indexes[i] }
}

// Says that these are just the defects that the survey and the carried findings show.
pub spec fn are_defects_of(
  defects: [Defect],
  survey: Survey,
  standard: Standard,
  carried: [Finding],
) -> Bool {
  (every seen: Observation {
    if is_bad(survey, standard, seen) { is_answered(defects, survey, standard, seen) }
  })
    and (every finding in carried { is_included(defects, finding) })
    and (every defect in defects { defect.is_real(survey, standard, carried) })
    and are_distinct(defects)
}

pub spec fn is_included(defects: [Defect], finding: Finding) -> Bool {
  any defect in defects {
    defect.fault == finding.check.fault() and defect.includes(finding)
  }
}

// Says that one defect of this bad reading's fault covers all the track that it affects, and is at
// least as strict and as urgent as the tables ask.
pub spec fn is_answered(
  defects: [Defect],
  survey: Survey,
  standard: Standard,
  seen: Observation,
) -> Bool {
  any defect in defects { defect.answers(survey, standard, seen) }
}

pub spec fn Defect.answers(self, survey: Survey, standard: Standard, seen: Observation) -> Bool {
  @fault == seen.check.fault()
    and shows(survey, standard, seen)
    and standard.grade(seen.check, seen.deviation) is some(grade)
    and @grade.is_as_strict_as(grade)
    and every at: Metres {
      if affects(survey, standard, seen, at) { @stretch.covers(at) }
    }
}

// Says that its worst reading is a real or carried one that gives it its grade, and that all of its
// track is affected by such readings of its fault.
pub spec fn Defect.is_real(self, survey: Survey, standard: Standard, carried: [Finding]) -> Bool {
  (@worst.is_real(survey, standard) or carried.has(@worst))
    and @worst.check.fault() == @fault
    and @worst.grade == @grade
    and @stretch.contains(@worst.stretch)
    and every at: Metres {
      if @stretch.covers(at) {
        is_faulty(survey, standard, @fault, at) or any finding in carried {
          finding.check.fault() == @fault and finding.stretch.covers(at)
        }
      }
    }
}

// Says that no track is in two defects of one fault.
pub spec fn are_distinct(defects: [Defect]) -> Bool {
  every i, one in defects {
    every j, other in defects {
      i == j or one.fault != other.fault or not one.stretch.overlaps(other.stretch)
    }
  }
}

spec fn are_graded_by(found: [Finding], standard: Standard) -> Bool {
  every finding in found {
    standard.has_check(finding.check)
      and standard.grade(finding.check, finding.deviation) == finding.grade
  }
}

// Each carried finding counts as one more bad reading.
pub fn find_defects(survey: Survey, standard: Standard, carried: [Finding]) -> List<Defect> {
  proved require are_graded_by(carried, standard)

  claim is_in_order(result)
  claim are_defects_of(result, survey, standard, carried)

  var defects = List<Defect>()
  for index, fault in Fault.all {
    invariant every seen: Observation {
      if Int(seen.check.fault()) < index and is_bad(survey, standard, seen) {
        is_answered(defects, survey, standard, seen)
      }
    }

    invariant every finding in carried {
      if Int(finding.check.fault()) < index { is_included(defects, finding) }
    }

    invariant every defect in defects {
      Int(defect.fault) < index and defect.is_real(survey, standard, carried)
    }

    invariant are_distinct(defects)

    defects.append(defects_of(survey, standard, carried, fault))
  }

  defects.sort_by(defect => defect.stretch.from)
  defects
}

fn defects_of(
  survey: Survey,
  standard: Standard,
  carried: [Finding],
  fault: Fault,
) -> List<Defect> {
  proved require are_graded_by(carried, standard)

  claim every seen: Observation {
    if seen.check.fault() == fault and is_bad(survey, standard, seen) {
      is_answered(result, survey, standard, seen)
    }
  }

  claim every finding in carried {
    if finding.check.fault() == fault { is_included(result, finding) }
  }

  claim every defect in result {
    defect.fault == fault and defect.is_real(survey, standard, carried)
  }

  claim are_distinct(result)

  found = findings(survey, standard, fault)
  prove every finding in found {
    every at: Metres {
      if finding.stretch.covers(at) { is_faulty(survey, standard, fault, at) }
    }
  }

  join(fault, found + carried.filter(finding => finding.check.fault() == fault))
}

spec fn Defect.includes(self, finding: Finding) -> Bool {
  @stretch.contains(finding.stretch) and @grade.is_as_strict_as(finding.grade)
}

spec fn Defect.is_made_of(self, found: [Finding]) -> Bool {
  found.has(@worst)
    and @worst.grade == @grade
    and @stretch.contains(@worst.stretch)
    and every at: Metres {
      if @stretch.covers(at) {
        any finding in found { finding.stretch.covers(at) }
      }
    }
}

// Joins the findings of one fault wherever they overlap. Those on either side of a good reading
// only touch, and so stay apart.
fn join(fault: Fault, take found: List<Finding>) -> List<Defect> {
  // Bands only get stricter, so a defect's worst finding has both its speed and its urgency.
  proved require every one in found {
    every other in found {
      one.grade.is_as_strict_as(other.grade) or other.grade.is_as_strict_as(one.grade)
    }
  }

  // No finding is lost or softened, nothing is added, and no track is in two of these defects.
  claim every finding in old found {
    any defect in result { defect.includes(finding) }
  }

  claim every defect in result { defect.fault == fault and defect.is_made_of(old found) }
  claim every later in 0..result.size {
    every earlier in 0..later { result[earlier].stretch.to <= result[later].stretch.from }
  }

  found.sort_by(finding => finding.stretch.from)
  var defects = List<Defect>()
  for index, finding in found {
    invariant every done in found[..index] {
      any defect in defects { defect.includes(done) }
    }

    invariant if defects.last() is some(last) {
      every later in found[index..] { last.stretch.from <= later.stretch.from }
    }

    if edit defects.last() is some(last) and finding.stretch.from < last.stretch.to {
      last.add(finding)
    } else {
      defects.push(Defect { fault, stretch: finding.stretch, grade: finding.grade, worst: finding })
    }
  }

  defects
}

fn Defect.add(edit self, finding: Finding) {
  @stretch.to = max(@stretch.to, finding.stretch.to)
  @grade = @grade.stricter(finding.grade)
  if is_worse(finding, @worst) { @worst = finding }
}

// The grade comes first, because wide gauge, tight gauge and each twist length have their own
// limits. Then comes the larger, and then the first along the line.
fn is_worse(finding: Finding, other: Finding) -> Bool {
  if finding.grade != other.grade { return finding.grade.stricter(other.grade) == finding.grade }
  (finding.deviation.abs(), other.at) > (other.deviation.abs(), finding.at)
}
