// Each lane's pattern, purse and chance, and that it fits the screen.
import random
import test_tabs { BrowserTab, css }
import ./draft { choices }
import ./helpers { Turn, drawn_match, friends, two_friends }
import ./page_helpers { lane_pattern, open_match, read, store }
import ./pattern { Pattern, Side }
import ./race { Race }
import ./players { Players }

const names = ["Ann", "Bo", "Cy", "Di"]

// What the diagram should say of the branch that has become this race.
fn summary(race: Race) -> Text {
  winners = race.winners().map(seat => Text(names[seat]))
  if winners.size == 1 { return "a win for {winners[0]}" }
  if winners.size > 1 {
    return "a dead heat for {winners[..winners.size - 1].join(", ")} and {winners[winners.size - 1]}"
  }

  race.seats().map(seat => "{names[seat]} {chances(race)[seat].percent()}").join(", ")
}

fn label_at(tab: BrowserTab, path: Str) -> Text? {
  tab.attribute(css("[data-path='{path}'] .node"), "aria-label")
}

test "each lane and the next flip's branches show the race as it is, all through a match"
    with test_tabs {
  set_time_limit(120s)
  seat_count = each(2..=4)
  players = friends(seat_count)
  tab = open_match(players, [])
  var rng = random.new(seat_count)
  for Turn { game, score, .. } in drawn_match(players, edit rng) {
    race = game.race() else continue
    store(tab, score)

    expect read(tab, ".purse") == game.purses.map(purse => "{purse.with_commas()}d").join(" | ")
    expect tab.texts(css(".percent")) == chances(race).map(it => it.percent())
    for seat, pattern in race.field { expect lane_pattern(tab, seat) == spell(pattern) }

    if race.is_over {
      results =
        race.payouts().map(share => if share > 0 { "won {share.with_commas()}d" } else { "lost" })
      expect tab.texts(css(".fraction")) == results
      continue
    }

    expect tab.texts(css(".fraction")) == chances(race).map(it => it.in_words())
    expect label_at(tab, "") == "From here: {summary(race)}"
    for side in Side.all {
      var next = copy race
      next.toss(side)
      expect label_at(tab, side.letter) == "After {side.letter}: {summary(next)}"
    }
  }
}

// HHH has at most an even chance, whatever Ann goes on to take.
test "the first to draft isn't told that they're certain to win" with test_tabs {
  tab = open_match(two_friends, [])
  expect lane_pattern(tab, 1) == "HHH"
  expect read(tab, ".lane .odds") == "" and not tab.has_text(css(".diagram"), "100%")
}

// A person's marked pattern counts as drafted. The chances are worked out in the order of picking,
// which in the first round is from the last seat to the first.
test "all through a draft, a chance is against somebody, and says if it leaves anybody out"
    with test_tabs {
  seat_count = each(2..=4)
  tab = open_match(friends(seat_count), [])
  var rng = random.new(seat_count), picks: List<Pattern> = choices
  rng.shuffle(edit picks)
  for count in 1..=seat_count {
    letters = spell(picks[count - 1])
    tab.click(css(".choice[aria-label^={letters}]"))
    shown = if count == 1 { [] } else { chances(Race(picks[..count].list())).reversed() }
    is_partial = 1 < count < seat_count
    expect tab.texts(css(".percent")) == shown.map(it => it.percent())
    expect tab.texts(css(".fraction"))
      == shown.map(it => if is_partial { "so far" } else { it.in_words() })
    expect (tab.count(css(".node")) > 0) == (count > 1)
    expect tab.has_text(css(".diagram"), "Among the patterns drafted so far") == is_partial
    tab.click("Draft {letters}")
  }
}

test "a sure thing is only sure barring cards, until the last is played" with test_tabs {
  for (story, fractions, caveats) in [
    ("H", "1 in 4 | 3 in 4", ""),
    ("TH", "no chance | certain", "barring cards | barring cards"),
    ("THH", "lost | won 36d", ""),
    ("T 0>1:2 1>1:2 T 1>0+H", "no chance | certain", "barring cards | barring cards"),
    ("T 0>1+H 1>0+H", "no chance | certain", "barring cards | barring cards"),
    ("T 0>1:2 1>1:2 T 1>0+H 0>1+H", "no chance | certain", ""),
  ] {
    tab = open_match(two_friends, [("HHH THH", story)])
    expect read(tab, ".fraction") == fractions and read(tab, ".caveat") == caveats
    tab.close()
  }
}

test "Bartholomews fits his lane on a wide screen, beside the longest pattern" with test_tabs {
  players: Players = [:person("Bartholomews"), :person("Bo"), :person("Cy")]
  tab = open_match(players, [("HHH TTT HHT", "T 1>0+H")])
  tab.click("Lengthen, 1 left for Cy")
  for width in [700, 1110, 1280, 1920] {
    tab.resize(width, 800)
    expect not tab.overflows_horizontally(css(".lane.seat-0 .name"))
    expect not tab.overflows_horizontally(css(".lane.seat-0"))
  }
}

test "the fullest lanes fit, from a small phone up" with test_tabs {
  set_time_limit(120s)
  players: Players = [:person("Bartholomews"), :person("Bo"), :person("Cy"), :person("Di")]
  tab = open_match(players, [("HHH TTT HHT TTH", "HTHTHTHTHTHTHTHTHT")])
  tab.click("Lengthen, 1 left for Cy")
  tab.click(css(".lane.seat-1 .target:last-child"))
  tab.click("Lengthen, 1 left for Di")
  for width in [340, 620, 1110] {
    tab.resize(width, 800)
    last_target = tab.bounding_box(css(".lane.seat-1 .target:last-child"))
    cards = tab.bounding_box("Change, 1 left for Bo")
    expect last_target.x + last_target.width < cards.x
    expect not tab.overflows_horizontally(css("html"))
  }
}
