// Why adding a case's shares adds one to the histogram's weight.
part of ranks

proof fn adds_one(after: [Fraction], before: [Fraction], shares: [Fraction], count: Int) {
  require after.size == before.size, after.size == shares.size
  require every bin, weight in after {
    weight.ratio().equals(before[bin].ratio().plus(shares[bin].ratio()))
  }

  require fraction.total(before).equals(ratio.whole(count))
  require fraction.total(shares).equals(ratio.whole(1))
  claim fraction.total(after).equals(ratio.whole(count + 1))

  ratio.total_of_sums(
    after.map(weight => weight.ratio()),
    before.map(weight => weight.ratio()),
    shares.map(share => share.ratio()),
  )
  (earlier, added) = (fraction.total(before), fraction.total(shares))
  ratio.equals_is_transitive(fraction.total(after), earlier.plus(added), ratio.whole(count + 1))
}
