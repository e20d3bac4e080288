// Lemmas that the proofs in ranking.stet use.
part of ranking

proof fn outranking_is_an_order(groups: [Group]) {
  claim is_strict_weak_order(groups, (a, b) => outranks(a, b))
  claim is_strict_weak_order(groups, (a, b) => outranks(b, a))
}

proof fn parts_add_up(listed: [Group], unlisted: [Group], entered: [Group]) {
  require is_permutation(listed + unlisted, entered)

  claim listed.sum(group => group.traffic.sent) + unlisted.sum(group => group.traffic.sent)
    == entered.sum(group => group.traffic.sent)
  claim listed.sum(group => group.traffic.received) + unlisted.sum(group => group.traffic.received)
    == entered.sum(group => group.traffic.received)
}
