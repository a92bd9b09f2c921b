// The toss is behind a port, so that a test can say how the penny falls.
import ./pattern { Side }

pub port Coin {
  toss() -> Side
}

pub data FairCoin {}

pub FairCoin is Coin {
  fn toss(self) -> Side { Side.all[Random.below(2)] }
}

test "the penny falls each way about half the time" with Coin = FairCoin {} {
  heads = List.filled_by(2000, _ => Coin.toss()).count(side => side == :heads)
  expect 850 < heads < 1150
}

// The odds rest on this. Each count is within about five standard deviations of its 10,000.
test "every pattern of three is as likely as any other" with Coin = FairCoin {} {
  var counts = [0; 8]
  for _ in 0..80_000 {
    counts[4 * Int(Coin.toss()) + 2 * Int(Coin.toss()) + Int(Coin.toss())] += 1
  }

  expect counts.all(count => 9500 < count < 10_500)
}
