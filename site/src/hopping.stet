// The visitor's way down the lane. Place 0 is the start, the test words follow it, and the last
// place is the finish.
import ./rules/trial { Step }

pub data Hop { from: Int, to: Int }

pub const at_the_start = Hop { from: 0, to: 0 }

// He lands on each word that he thinks is allowed, and leaps over the rest.
pub fn hops_through(steps: [Step]) -> List<Hop> {
  claim every at, step in steps {
    step.is_landed_on == any hop in result { hop.to == at + 1 }
  }

  // He goes forward from the start to the finish, and takes off from where he last came down.
  claim result.size > 0 and result[0].from == 0 and result[result.size - 1].to == steps.size + 1
  claim every hop in result { hop.from < hop.to }
  claim every at in 1..result.size { result[at].from == result[at - 1].to }

  var hops = List<Hop>(), from = 0
  for at, step in steps {
    invariant from <= at and from == (hops.last()?.to else 0)

    if not step.is_landed_on { continue }
    hops.push(Hop { from, to: at + 1 })
    from = at + 1
  }

  hops.push(Hop { from, to: steps.size + 1 })
  hops
}

pub fn Hop.length(self) -> Int { @to - @from }

pub fn Hop.time(self) -> Duration { 260ms + 110ms * @length() }

pub table Outcome | caption: Str {
  landed          | "hop"
  leapt           | "skip"
  splashed        | "splosh"
  missed          | "missed me"
}

pub table outcome(is_allowed: Bool, is_landed_on: Bool) -> Outcome {
  true  | true  => :landed
  false | false => :leapt
  false | true  => :splashed
  true  | false => :missed
}
