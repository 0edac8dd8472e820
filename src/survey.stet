// Searches some of a plan's paths for bottlenecks, one at a time, since there may be very many.
import ./contributors { Visitor, are_contributors, are_exact, are_visitors, contributors, visitors }
import ./crowding { Jam, is_jammed }
import ./fairness { serve_others }
import ./plan { Plan }
import ./units { Capacity, Name }

pub data Bottleneck { path: Name, jam: Jam, capacity: Capacity, contributors: List<Visitor> }

pub spec fn Bottleneck.is_exact(self, plan: Plan) -> Bool {
  plan.is_bottleneck(@path, @jam)
    and @capacity == plan.capacity(@path)
    and are_contributors(@contributors, plan, @path, @jam.span)
}

pub spec fn is_reported(found: [Bottleneck], path: Name, minute: Int) -> Bool {
  any bottleneck in found { bottleneck.path == path and bottleneck.jam.span.has(minute) }
}

// Each list of what's left is reversed, so its next item is its last.
pub type Survey {
  pub readonly plan: Plan,
  paths_left: List<Name>,
  current: PathSurvey? = none,
  pub readonly paths: ProofOnly<Set<Name>>,
  pub readonly found: ProofOnly<List<Bottleneck>> = proof_only([]),
}
  claim every bottleneck in @found { bottleneck.is_exact(@plan) }
  // Every minute at which one of the paths is over its capacity has been found, or is yet to be.
  claim every path: Name {
    every minute: Int {
      if @paths.has(path) and @plan.is_overfull(path, minute) {
        is_reported(@found, path, minute)
          or @paths_left.has(path)
          or (@current is some(current)
            and current.path == path
            and is_jammed(current.jams_left, minute))
      }
    }
  }
  claim if @current is some(current) {
    are_visitors(current.visitors, @plan, current.path)
      and every jam in current.jams_left { @plan.is_bottleneck(current.path, jam) }
  }

type PathSurvey { path: Name, visitors: List<Visitor>, jams_left: List<Jam> }

pub fn Survey.new(take plan: Plan, paths: Set<Name>) -> Survey {
  Survey { plan, paths_left: paths.keys().sorted().reversed(), paths: proof_only(paths) }
}

pub spec fn Survey.is_complete(self) -> Bool {
  every path: Name {
    every minute: Int {
      if @paths.has(path) and @plan.is_overfull(path, minute) { is_reported(@found, path, minute) }
    }
  }
}

pub fn Survey.next(edit self) -> Bottleneck? {
  claim identical(@plan, old @plan) and identical(@paths, old @paths)
  claim if succeeds and result is some(next) {
    @found == old @found + [next]
  } else {
    @found == old @found
  }

  claim if succeeds and result is none { @is_complete() }

  loop {
    serve_others()  // Each turn may read every group.
    if edit @current is some(current) and current.jams_left.pop() is some(jam) {
      next = Bottleneck {
        path: current.path,
        jam,
        capacity: @plan.capacity(current.path),
        contributors: contributors(current.visitors, jam.span),
      }

      proof are_exact(current.visitors, @plan, current.path, jam.span)
      @found = proof_only(@found + [next])
      return next
    }

    path = try @paths_left.pop()
    jams = @plan.jams_on(path)
    if not jams.is_empty() {
      @current = PathSurvey { path, visitors: visitors(@plan, path), jams_left: jams.reversed() }
    }
  }
}
