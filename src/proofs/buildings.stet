// Lemmas for the claims in buildings.stet.

part of buildings

proof fn orders_agree(a: Spot, b: Spot, c: Spot, d: Spot, roof: Roof) {
  require is_convex([a, b, c, d])

  spec standard = standard_order([a, b, c, d], roof)
  claim standard_order([b, a, d, c], roof) == standard
  claim roof is :shed(_) or standard_order([c, d, a, b], roof) == standard
  claim roof is :shed(_) or standard_order([d, c, b, a], roof) == standard
  claim if roof is :flat { standard_order([b, c, d, a], roof) == standard }
  claim if roof is :flat { standard_order([c, b, a, d], roof) == standard }
  claim if roof is :flat { standard_order([d, a, b, c], roof) == standard }
  claim if roof is :flat { standard_order([a, d, c, b], roof) == standard }

  turns_back(a, b, c)
  turns_back(b, c, d)
  turns_back(c, d, a)
  turns_back(d, a, b)
}

proof fn turns_back(a: Spot, b: Spot, c: Spot) {
  claim turn(c, b, a) == -turn(a, b, c)
  claim if turn(a, b, c) != 0 { a != b and b != c and a != c }
}
