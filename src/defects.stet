// Joins consecutive bad readings into distinct defects.
import ./findings { Finding, findings }
import ./standard { Fault, Grade, Standard }
import ./stretch { Stretch }
import ./survey { Survey }

pub data Defect {
  fault: Fault,
  stretch: Stretch,
  grade: Grade,  // The strictest of its findings'.
  worst: Finding,
}

pub spec fn is_in_order(defects: [Defect]) -> Bool {
  every later in 0..defects.size {
    every earlier in 0..later { defects[earlier].stretch.from <= defects[later].stretch.from }
  }
}

pub fn find_defects(survey: Survey, standard: Standard) -> List<Defect> {
  claim is_in_order(result)

  var defects = List<Defect>()
  for fault in Fault.all {
    defects.append(join(fault, findings(survey, standard, fault)))
  }

  defects.sort_by(defect => defect.stretch.from)
  defects
}

spec fn Defect.includes(self, finding: Finding) -> Bool {
  @stretch.contains(finding.stretch) and @grade.is_as_strict_as(finding.grade)
}

// Joins the findings of one fault wherever they overlap. Those on either side of a good reading
// only touch, and so stay apart.
fn join(fault: Fault, take found: List<Finding>) -> List<Defect> {
  // No finding is lost or softened, and no track is in two of these defects.
  claim every finding in old found {
    any defect in result { defect.includes(finding) }
  }

  claim every i in 1..result.size { result[i - 1].stretch.to <= result[i].stretch.from }

  found.sort_by(finding => finding.stretch.from)
  var defects = List<Defect>()
  for index, finding in found {
    invariant every done in found[..index] {
      any defect in defects { defect.includes(done) }
    }

    invariant if defects.last() is some(last) {
      every later in found[index..] { last.stretch.from <= later.stretch.from }
    }

    if edit defects.last() is some(last) and finding.stretch.from < last.stretch.to {
      last.add(finding)
    } else {
      defects.push(Defect { fault, stretch: finding.stretch, grade: finding.grade, worst: finding })
    }
  }

  defects
}

fn Defect.add(edit self, finding: Finding) {
  @stretch.to = max(@stretch.to, finding.stretch.to)
  @grade = @grade.stricter(finding.grade)
  if is_worse(finding, @worst) { @worst = finding }
}

// The grade comes first, because wide gauge, tight gauge and each twist length have their own
// limits. Then comes the larger, and then the first along the line.
fn is_worse(finding: Finding, other: Finding) -> Bool {
  if finding.grade != other.grade { return finding.grade.stricter(other.grade) == finding.grade }
  (finding.deviation.abs(), other.at) > (other.deviation.abs(), finding.at)
}
