// Shuffles cards back into the stock, at places that no player can foresee.
import sha256
import ./chords { Note }

// Its picks all follow from a secret key, so that a game's moves need no port. A `random.Rng`
// wouldn't do, since its earlier numbers give away its later ones.
pub type Shuffler { key: List<u8> where it.size == 32, picks: Int = 0 }

pub fn Shuffler.new() -> Shuffler { Shuffler { key: Random.bytes(32) } }

// Each card is as likely to go to one place as to any other, so a shuffled stock stays shuffled.
pub fn Shuffler.mix_in(edit self, edit stock: List<Note>, cards: [Note]) {
  claim stock.size == (old stock).size + cards.size
  claim every note: Note {
    stock.count_of(note) == (old stock).count_of(note) + cards.count_of(note)
  }

  for card in cards { stock.insert(@pick_below(stock.size + 1), card) }
}

// A pack is so much smaller than 2^64 that the remainder's bias is too slight to see.
fn Shuffler.pick_below(edit self, count: Int) -> Int {
  require count > 0
  claim 0 <= result < count

  @picks += 1
  Int(sha256.hmac(@key, "{@picks}").to_send().load_le64(0) % u64(count))
}
