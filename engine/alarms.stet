// An alarm is a time at which something has to be looked at again, such as a deadline. Having no
// alarm counts as later than any time.

pub fn earlier(a: Moment?, b: Moment?) -> Moment? {
  if a is some(first) and b is some(second) { min(first, second) } else { a else b }
}

pub spec fn is_no_later(alarm: Moment?, other: Moment?) -> Bool {
  if other is some(limit) { alarm is some(at) and at <= limit } else { true }
}
