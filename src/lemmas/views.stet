// What a player reads of a game doesn't depend on the stock's cards, or on anyone else's.
part of wording

import ../game { Seat, seats_look_alike }

pub proof fn status_hides_all_cards(a: Game, b: Game) {
  require a.looks_like(b)
  claim status(a) == status(b)
}

pub proof fn view_hides_other_hands(a: Game, b: Game, at: Size) {
  require a.looks_like(b), at < a.seats.size, a.seats[at].hand == b.seats[at].hand
  claim view(a, at) == view(b, at)

  prove standings(a) == standings(b)
}

pub proof fn ending_hides_all_cards(a: Game, b: Game) {
  require a.looks_like(b)
  claim ending(a) == ending(b)

  prove card_counts(a) == card_counts(b)

  same_leaders(a.seats, b.seats, a.seats, b.seats)
  prove a.winners() == b.winners()
}

proof fn same_leaders(a: [Seat], b: [Seat], all_a: [Seat], all_b: [Seat]) {
  require seats_look_alike(a, b), seats_look_alike(all_a, all_b)
  claim a
      .filter(seat => all_a.all(other => seat.hand.size <= other.hand.size))
      .map(seat => seat.name)
    == b
      .filter(seat => all_b.all(other => seat.hand.size <= other.hand.size))
      .map(seat => seat.name)

  if a.size > 0 { same_leaders(a[..a.size - 1], b[..b.size - 1], all_a, all_b) }
}
