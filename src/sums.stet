// One sum is at most another, if the other's list has each item that counts at least as often.
pub proof fn sum_within<T: Exact>(few: [T], many: [T], amount: fn(T) -> Int) {
  require every item in many { amount(item) >= 0 }
  require every item in few {
    amount(item) == 0 or few.count_of(item) <= many.count_of(item)
  }

  claim few.sum(amount) <= many.sum(amount)
  decreases few.size

  last = few.last() else return
  rest = few[..few.size - 1]

  if many.find_where(item => identical(item, last)) is some(at) {
    sum_within(rest, many.without(at), amount)
  } else {
    sum_within(rest, many, amount)
  }
}
