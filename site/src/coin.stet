// The toss is behind a port, so that a test can say how the penny falls.
import ./pattern { Side }

pub port Coin {
  toss() -> Side
}

pub data FairCoin {}

pub FairCoin is Coin {
  fn toss(self) -> Side { Side.all[Random.below(2)] }
}

test "the penny falls each way about half the time" with Coin = FairCoin {} {
  heads = List.filled_by(2000, _ => Coin.toss()).count(side => side == :heads)
  expect 850 < heads < 1150
}
