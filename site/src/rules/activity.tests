import ./helpers { saturday_class }

test "a fee is paid in full, and visits only when they're made" {
  class = Activity { ..saturday_class(6), price: Price { fee: 3000, each_visit: 500 } }
  expect class.bill(2, 4).total() == 4000
}

test "refunds stop at their limit, and at the fee" {
  var class = Activity { ..saturday_class(6), policy: :refunds(Refunds { limit: 2, each: 1500 }) }
  expect class.bill(5, 1).total() == 10500
  expect class.bill(2, 4).total() == 9000
  class.price.fee = 2000
  expect class.bill(2, 4).total() == 0
}
