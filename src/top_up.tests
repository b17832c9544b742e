expect share_out(30, [10, 0, 50]) == [5, 0, 25]
expect share_out(100, [10, 0, 50]) == [10, 0, 50]
expect share_out(2, [1, 1, 1]) == [0, 1, 1]
expect share_out(5, []).is_empty()
expect share_out(1 << 61, [1 << 61, 1 << 61]) == [1 << 60, 1 << 60]

test "each share is within a yen of its exact proportion" (cash: u16, amounts: List<u16>) {
  needs = amounts.map(amount => Yen(amount))
  total = needs.sum()
  for at, share in share_out(cash, needs) {
    expect (share * total - min(Int(cash), total) * needs[at]).abs() < max(total, 1)
  }
}
