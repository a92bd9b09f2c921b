// The chart of everyone's chances through a race.
import test_tabs { css }
import ./coin { Coin }
import ./helpers { friends, two_friends }
import ./page_helpers { RiggedCoin, flip, open_match, read }

with test_tabs

test "the story charts each toss and card, and says what the card gained"
    with Coin = RiggedCoin("H") {
  tab = open_match(two_friends, [("HHH THH", "T")])
  tab.click("Change, 1 left for Ann")
  tab.click("Make Ann's pattern THH, for 50%")
  flip(tab)
  expect read(tab, ".story li span") == "Ann changed their own pattern to THH"
  expect read(tab, ".story li b") == "0% → 50%" and read(tab, ".chart .toss") == "T | H"

  // Ann went from 1 in 8 to nothing, and then to a half. Nothing is at 120, and certain is at 10.
  line = tab.attribute(css(".line.seat-0 polyline"), "points")
  expect line == "40.0,106.3 108.3,120.0 176.5,65.0 244.8,65.0"
}

test "no seat's line is a hairline, and none hides another" {
  seat_count = each(2..=4)
  tab = open_match(friends(seat_count), [("HHH TTT HHT TTH".first_bytes(4 * seat_count), "HT")])
  widths = List.filled_by(seat_count, seat => {
    tab.attribute(css(".line.seat-{seat}"), "stroke-width")?.to_float() else panic("no width")
  })

  expect widths.all(width => width >= 3.0)
  for seat in 1..seat_count { expect widths[seat - 1] >= widths[seat] + 1.5 }
}
