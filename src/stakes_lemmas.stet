// Why a route can be checked in parts, as it's staked, and cut short afterward.
part of stakes

proof fn laying_in_two_parts(queue: [Rail], near: [Piece], far: [Piece]) {
  claim after_laying(queue, near + far)
    == if after_laying(queue, near) is some(between) { after_laying(between, far) } else { none }
  decreases near.size

  if near.first() is some(first) and after_using(queue, first.shape.kind) is some(next) {
    laying_in_two_parts(next, near[1..], far)
  }
}
