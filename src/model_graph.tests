// Slow, plain ways to search copper that's been cut into steps, each of which is a pair of places.
// route_model and any_angle_model share these, and each cuts up the copper in its own way.

pub fn touches<P: Equal>(step: (P, P), point: P) -> Bool { step.0 == point or step.1 == point }

pub fn without_dead_ends<P: Plain + Equal>(take steps: List<(P, P)>, pads: [P]) -> List<(P, P)> {
  loop {
    tip = steps.find_where(step => [step.0, step.1].any(end => {
      not pads.has(end) and steps.count(other => touches(other, end)) == 1
    })) else return steps

    _ = steps.remove(tip)
  }
}

pub fn flood<P: Plain + Key>(steps: [(P, P)], start: P) -> Set<P> {
  var reached = Set.of([start])
  while steps.first_where(step => reached.has(step.0) != reached.has(step.1)) is some(step) {
    reached.extend([step.0, step.1])
  }

  reached
}

pub fn cut_off_among<P: Plain + Key>(receivers: [P], reached: Set<P>) -> List<Size> {
  var indexes = List<Size>()
  for i, receiver in receivers {
    if not reached.has(receiver) { indexes.push(i) }
  }

  indexes
}
