// Shows that the lineups which keep the rules are the orders of a concert with nobody in it.
part of meaning

// The two differ at most in their casts and their rules.
pub spec fn same_slots(concert: Concert, other: Concert) -> Bool {
  other.pieces.size == concert.pieces.size and other.intermission == concert.intermission
}

pub spec fn has_no_dancers(concert: Concert) -> Bool {
  every piece in concert.pieces { piece.cast.is_empty() }
}

pub proof fn casts_are_ignored(concert: Concert, other: Concert, lineup: [Int]) {
  require same_slots(concert, other)
  claim is_lineup(other, lineup) == is_lineup(concert, lineup)
  claim every condition: Condition {
    meets(other, lineup, condition) == meets(concert, lineup, condition)
  }
}

pub proof fn works_without_casts(concert: Concert, uncast: Concert, lineup: [Int]) {
  require same_slots(concert, uncast), uncast.rules == concert.rules, has_no_dancers(uncast)
  claim works(uncast, lineup) == keeps_rules(concert, lineup)

  casts_are_ignored(concert, uncast, lineup)
}

pub proof fn starts_work(concert: Concert, order: [Int], length: Int) {
  require works_so_far(concert, order), 0 <= length <= order.size
  claim works_so_far(concert, order[..length])
}

pub proof fn one_is_counted(concert: Concert, order: [Int]) {
  require works(concert, order)
  claim order_count(concert) > 0

  zero_means_none(concert, order)
}
