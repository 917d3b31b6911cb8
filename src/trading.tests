// Plays generated days at the quarry against both the server and a plain ledger, which uses none of
// the server's code. Every roof is the shed in roofs.tests, and the lots are the stocked quarry's.
import calls { Edit }
import server/scenarios { TestClient, kill, start }
import ../share/picks { Pick }
import ./account { joined }
import ./answers
import ./lots { counts, stocked_quarry }
import ./main { play }
import ./offers { offer_for }
import ./roofs { add_roof }
import ./state { Status }

type Roofer = ann | bo

// The lots are longest first. `climb` is a row's, in half millimetres.
table Pile | number: Int | per_row: Int | climb: Int | pence: Int {
  duchess  | 2           | 11           | 525        | 400
  countess | 1           | 13           | 425        | 250
  ladies   | 3           | 16           | 325        | 110
}

type Ending = accept | decline | withdraw

type Step =
  | offer(Roofer, Pile, Pile)
  | close(offer: u8, Ending)
  | recount(Pile, count: u8)
  | start_another_roof(Roofer)
  | crash

type Steps = List<Step> where it.size <= 20

// `slates` and `stock` have a count for each Pile.
data Deal { id: Text, roofer: Roofer, roof_id: Text, slates: List<Int>, status: Status }
data Ledger { stock: List<Int> = [50, 100, 1_200], deals: List<Deal> = [] }

fn Ledger.slates_to_lay(self, ticked: [Pile]) -> List<Int> {
  var slates: List<Int> = [0, 0, 0], height = 0
  for at, pile in Pile.all {
    while ticked.has(pile) and height < 4_800 and slates[at] + pile.per_row <= @stock[at] {
      slates[at] += pile.per_row
      height += pile.climb
    }
  }

  slates
}

fn Ledger.is_short(self, deal: Deal) -> Bool {
  deal.status is :waiting and Pile.all.any(pile => deal.slates[Int(pile)] > @stock[Int(pile)])
}

data Market { quarry: TestClient, roofers: List<TestClient>, roof_ids: List<Text> }

fn offer(market: Market, edit ledger: Ledger, roofer: Roofer, ticked: [Pile]) {
  (client, roof_id) = (market.roofers[Int(roofer)], market.roof_ids[Int(roofer)])
  on_board = Pile.all.filter(pile => ticked.has(pile) and ledger.stock[Int(pile)] > 0)
  ticking = Server.roofs.set_picks(roof_id, on_board.map(pile => Pick { lot: pile.number }))
  is_fixed = ledger.deals.any(it => it.roof_id == roof_id and it.status is :waiting | :accepted)
  if is_fixed {
    expect client.send(ticking) fails _
  } else {
    expect client.send(ticking).is_empty()
  }

  slates = ledger.slates_to_lay(on_board)
  if is_fixed or slates.sum() == 0 {
    expect offer_for(client, roof_id, 100.00) fails e and e.kind is :invalid
  } else {
    id = offer_for(client, roof_id, 100.00)
    ledger.deals.push(Deal { id, roofer, roof_id, slates, status: :waiting })
  }
}

fn close(market: Market, edit ledger: Ledger, at: Int, ending: Ending) {
  deal = copy ledger.deals[at]
  (client, call, status) = match ending {
    :accept => (market.quarry, Server.answers.accept(deal.id, ""), Status.accepted)
    :decline => (market.quarry, Server.answers.decline(deal.id, ""), Status.declined)
    :withdraw =>
      (market.roofers[Int(deal.roofer)], Server.offers.withdraw(deal.id), Status.withdrawn)
  }

  if deal.status is not :waiting {
    expect client.send(call) fails e and e.kind is :forbidden
  } else if ending is :accept and ledger.is_short(deal) {
    expect client.send(call) fails e and e.message.starts_with("Nothing was sold.")
  } else {
    client.send(call)
    ledger.deals[at].status = status
    if ending is :accept {
      for pile, slates in deal.slates { ledger.stock[pile] -= slates }
    }
  }
}

fn recount(quarry: TestClient, pile: Pile, count: u8) {
  all = quarry.send(Server.lots.all())
  seen = (all.first_where(lot => lot.number == pile.number) else panic("it's gone")).details()
  var details = copy seen
  details.count = count
  _ = quarry.send(Server.lots.update(pile.number, Edit.of(seen, details)))
}

fn expect_offers(user: TestClient, ledger: Ledger, deals: [Deal]) {
  listed = user.send(Server.offers.list())
  expect listed.map(it => (it.id, it.status, it.slates, it.list_price.units, it.is_short))
    == deals.reversed().map(deal => {
      pence = Pile.all.sum(pile => pile.pence * deal.slates[Int(pile)])
      (deal.id, deal.status, deal.slates.sum(), pence, ledger.is_short(deal))
    })
}

fn expect_agreement(market: Market, ledger: Ledger) {
  as_listed = Pile.all.sorted_by(pile => pile.number).map(pile => ledger.stock[Int(pile)])
  expect counts(market.roofers[0]) == as_listed.filter(count => count > 0)
  expect market.quarry.send(Server.offers.count_to_answer())
    == ledger.deals.count(deal => deal.status is :waiting)
  expect_offers(market.quarry, ledger, ledger.deals)
  for roofer in Roofer.all {
    expect_offers(
      market.roofers[Int(roofer)],
      ledger,
      ledger.deals.filter(it => it.roofer == roofer),
    )
  }
}

test "the server agrees with a plain ledger" (steps: Steps) with scenarios {
  set_time_limit(5m)
  play(() => {
    (quarry, roofers) = (stocked_quarry(), Roofer.all.map(roofer => joined(roofer.name)))
    roof_ids = roofers.map(roofer => add_roof(roofer, "Shed", []))
    var market = Market { quarry, roofers, roof_ids }, ledger = Ledger {}

    // Each day opens with two offers for the same slates, so that even a short one has a sale.
    opening: List<Step> = [:offer(:ann, :countess, :duchess), :offer(:bo, :countess, :ladies)]
    for step in opening + steps {
      match step {
        :offer(roofer, one, other) => offer(market, edit ledger, roofer, [one, other])
        :close(at, ending) => close(market, edit ledger, Int(at) % ledger.deals.size, ending)
        :recount(pile, count) => {
          recount(market.quarry, pile, count)
          ledger.stock[Int(pile)] = count
        }
        :start_another_roof(roofer) => {
          market.roof_ids[Int(roofer)] = add_roof(market.roofers[Int(roofer)], "Shed", [])
        }
        :crash => {
          kill()
          start([])
        }
      }

      expect_agreement(market, ledger)
    }
  })
}
