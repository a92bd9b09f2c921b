// The toss is behind a port, so that a test can say how the penny falls.
import ./pattern { Side }

pub port Coin {
  toss() -> Side
}

pub data FairCoin {}

pub FairCoin is Coin {
  fn toss(self) -> Side { Side.all[Random.below(2)] }
}
