// Adds up crowds that overlap in time. The work depends on how many crowds there are, and not on
// how long they last.
import ./span { Span }

// So many people, at each minute of the span.
pub data Crowd { span: Span, people: Int }

// A longest span in which there are too many people, and the most that there are in it.
pub data Jam { span: Span, peak: Int }

pub spec fn people_at(crowds: [Crowd], minute: Int) -> Int {
  crowds.sum(crowd => if crowd.span.has(minute) { crowd.people } else { 0 })
}

pub spec fn is_jammed(jams: [Jam], minute: Int) -> Bool {
  any jam in jams { jam.span.has(minute) }
}

// Returns the total of the crowds, as crowds that are in order and don't overlap.
pub fn totals(crowds: [Crowd]) -> List<Crowd> {
  claim every j in 0..result.size {
    every i in 0..j { result[i].span.until <= result[j].span.from }
  }

  claim every total in result { is_exact(total, crowds) }
  claim every minute: Int { people_at(crowds, minute) == 0 or is_covered(result, minute) }

  steps = steps_of(crowds)
  var found = List<Crowd>(), people = 0
  for i, step in steps {
    invariant people == steps[..i].sum(each => each.people)
    invariant every total in found { i > 0 and total.span.until <= steps[i - 1].minute }
    invariant every minute: Int {
      if i > 0 and steps[0].minute <= minute < steps[i - 1].minute { is_covered(found, minute) }
    }

    if i > 0 and steps[i - 1].minute < step.minute {
      span = Span { from: steps[i - 1].minute, until: step.minute }
      prove every minute: Int {
        if span.has(minute) { arrived_by(steps, minute) == people }
      } by {
        arrived_between(steps, i, minute)
      }

      found.push(Crowd { span, people })
    }

    people += step.people
  }

  found
}

pub spec fn is_exact(total: Crowd, crowds: [Crowd]) -> Bool {
  every minute: Int {
    if total.span.has(minute) { people_at(crowds, minute) == total.people }
  }
}

pub spec fn is_covered(crowds: [Crowd], minute: Int) -> Bool {
  any crowd in crowds { crowd.span.has(minute) }
}

// Whether the jam's peak is the most people that there are at any minute of it.
pub spec fn has_peak(jam: Jam, crowds: [Crowd]) -> Bool {
  (every minute: Int {
    if jam.span.has(minute) { people_at(crowds, minute) <= jam.peak }
  })
    and any minute: Int {
      jam.span.has(minute) and people_at(crowds, minute) == jam.peak
    }
}

// Whether the jams are in order, with a gap between each two.
pub spec fn are_apart(jams: [Jam]) -> Bool {
  every j in 0..jams.size {
    every i in 0..j { jams[i].span.until < jams[j].span.from }
  }
}

pub fn jams(crowds: [Crowd], limit: Int) -> List<Jam> {
  require limit >= 0
  claim every minute: Int {
    is_jammed(result, minute) == (people_at(crowds, minute) > limit)
  }

  claim are_apart(result)
  claim every jam in result { has_peak(jam, crowds) }

  joined(totals(crowds).filter(total => total.people > limit), proof_only(crowds))
}

// Makes one jam of each run of crowds that follow one another without a gap.
// They're some of the totals of `all`.
fn joined(crowds: [Crowd], all: ProofOnly<List<Crowd>>) -> List<Jam> {
  proved require every j in 0..crowds.size {
    every i in 0..j { crowds[i].span.until <= crowds[j].span.from }
  }

  proved require every crowd in crowds { is_exact(crowd, all) }
  claim are_apart(result)
  claim every jam in result { has_peak(jam, all) }
  claim every minute: Int { is_jammed(result, minute) == is_covered(crowds, minute) }

  var found = List<Jam>()
  for crowd in crowds {
    // If this crowd sets the peak, its first minute is one at which the peak is reached.
    prove crowd.span.has(crowd.span.from) and people_at(all, crowd.span.from) == crowd.people
    if edit found.last() is some(last) and last.span.until == crowd.span.from {
      last.span = Span { from: last.span.from, until: crowd.span.until }
      last.peak = max(last.peak, crowd.people)
    } else {
      found.push(Jam { span: crowd.span, peak: crowd.people })
    }
  }

  found
}

// People arrive at this minute, or leave if the number is negative.
data Step { minute: Int, people: Int }

spec fn arrived_by(steps: [Step], minute: Int) -> Int {
  steps.sum(step => if step.minute <= minute { step.people } else { 0 })
}

fn steps_of(crowds: [Crowd]) -> List<Step> {
  claim every minute: Int { arrived_by(result, minute) == people_at(crowds, minute) }
  claim result.sum(step => step.people) == 0
  claim is_in_order(result)

  var steps = List<Step>()
  for crowd in crowds {
    steps.push(Step { minute: crowd.span.from, people: crowd.people })
    steps.push(Step { minute: crowd.span.until, people: -crowd.people })
  }

  steps.sort_by_int(step => step.minute)
  steps
}

spec fn is_in_order(steps: [Step]) -> Bool {
  every j in 0..steps.size {
    every i in 0..j { steps[i].minute <= steps[j].minute }
  }
}

// At a minute between two steps, just the steps before the gap have happened.
proof fn arrived_between(steps: [Step], gap: Int, minute: Int) {
  require is_in_order(steps), 0 <= gap <= steps.size
  claim if (gap == 0 or steps[gap - 1].minute <= minute)
      and (gap == steps.size or minute < steps[gap].minute) {
    arrived_by(steps, minute) == steps[..gap].sum(step => step.people)
  }
}
