// Plays generated days at the quarry against both the server and a plain ledger, which uses none of
// the server's code. Every slope has the usual measurements, and the lots are `three_lots`.
import calls { Edit }
import server/scenarios { TestClient, kill, start }
import ../share/picks { Pick }
import ../share/plan { Slope }
import ../share/roof_details { RoofDetails }
import ../share/slates { LotDetails, Pounds }
import ../share/spares { SparesPercent }
import ../share/status { Status }
import ./answers
import ./helpers {
  accepting, add_roof, counts, id_of, joined, offer_for, quarry_with, signed_in, three_lots,
}
import ./lots
import ./main { play }
import ./offers { Warnings }
import ./people
import ./roofs

type Roofer = ann | bo

// The lots are longest first. `climb` is a row's, in half millimetres.
table StockedLot | number: Int | per_row: Int | climb: Int | pence: Int {
  duchess        | 2           | 11           | 525        | 400
  countess       | 1           | 13           | 425        | 250
  ladies         | 3           | 16           | 325        | 110
}

type Ending = accept | decline | withdraw

type SlopeCount = Int where 1 <= it <= 8

type Step =
  | offer(Roofer, StockedLot, StockedLot)
  | close(offer: u8, Ending)
  | recount(StockedLot, count: u8)
  | recolour(StockedLot, is_green: Bool)
  | reprice(StockedLot, is_doubled: Bool)
  | disable_and_enable(Roofer)
  | set_slopes(Roofer, count: SlopeCount)
  | set_spares(Roofer, percent: SparesPercent)
  | start_another_roof(Roofer)
  | crash

type Steps = List<Step> where it.size <= 20

// These have an item for each StockedLot, as do a deal's `slates` and the ledger's `stock`.
data Labels {
  is_green: List<Bool> = [false, false, false],
  pence: List<Int> = StockedLot.all.map(lot => lot.pence),
}

data Deal {
  id: Text,
  roofer: Roofer,
  roof_id: Text,
  slates: List<Int>,
  labels: Labels,
  status: Status,
}

data Ledger {
  stock: List<Int> = [50, 100, 1_200],
  labels: Labels = Labels {},
  deals: List<Deal> = [],
  slope_counts: List<Int> = [1, 1],  // of each roofer's latest roof
  percents: List<Int> = [0, 0],      // of spares, for the same roofs
}

fn Ledger.slates_to_buy(self, roofer: Roofer, ticked: [StockedLot]) -> List<Int> {
  var slates: List<Int> = [0, 0, 0], heights = List.filled(@slope_counts[Int(roofer)], 0)
  for at, lot in StockedLot.all {
    // No slope takes more rounds than this.
    for _ in 0..15 {
      for edit height in heights {
        if ticked.has(lot) and height < 4_800 and slates[at] + lot.per_row <= @stock[at] {
          slates[at] += lot.per_row
          height += lot.climb
        }
      }
    }

    laid = copy slates[at]
    while slates[at] * 100 < laid * (100 + @percents[Int(roofer)]) and slates[at] < @stock[at] {
      slates[at] += 1
    }
  }

  slates
}

fn Ledger.is_fixed(self, roof_id: Str) -> Bool {
  @deals.any(it => it.roof_id == roof_id and it.status is :waiting | :accepted)
}

// The numbers of the lots that a waiting deal takes slates from, of those that pass the test.
fn Deal.lots_where(self, test: fn(Int) -> Bool) -> List<Int> {
  taken =
    StockedLot.all.filter(it => @status is :waiting and @slates[Int(it)] > 0 and test(Int(it)))
  taken.map(lot => lot.number)
}

fn Ledger.short(self, deal: Deal) -> List<Int> {
  deal.lots_where(at => deal.slates[at] > @stock[at])
}

fn Ledger.recoloured(self, deal: Deal) -> List<Int> {
  deal.lots_where(at => deal.labels.is_green[at] != @labels.is_green[at])
}

fn Ledger.repriced(self, deal: Deal) -> List<Int> {
  deal.lots_where(at => deal.labels.pence[at] != @labels.pence[at])
}

fn Deal.pence_at(self, labels: Labels) -> Int {
  StockedLot.all.sum(lot => labels.pence[Int(lot)] * @slates[Int(lot)])
}

fn Ledger.pence_today(self, deal: Deal) -> Int? {
  if @repriced(deal).is_empty() { none } else { deal.pence_at(@labels) }
}

data Market { quarry: TestClient, roofers: List<TestClient>, roof_ids: List<Text> }

fn offer(market: Market, edit ledger: Ledger, roofer: Roofer, ticked: [StockedLot]) {
  (client, roof_id) = (market.roofers[Int(roofer)], market.roof_ids[Int(roofer)])
  on_board = StockedLot.all.filter(lot => ticked.has(lot) and ledger.stock[Int(lot)] > 0)
  ticking = Server.roofs.set_picks(roof_id, on_board.map(lot => Pick { lot: lot.number }))
  is_fixed = ledger.is_fixed(roof_id)
  if is_fixed {
    expect client.send(ticking) fails _
  } else {
    expect client.send(ticking).is_empty()
  }

  slates = ledger.slates_to_buy(roofer, on_board)
  if is_fixed or slates.sum() == 0 {
    expect offer_for(client, roof_id, 100.00) fails e and e.kind is :invalid
  } else {
    id = offer_for(client, roof_id, 100.00)
    ledger.deals.push(Deal { id, roofer, roof_id, slates, labels: ledger.labels, status: :waiting })
  }
}

fn set_slopes(market: Market, edit ledger: Ledger, roofer: Roofer, count: SlopeCount) {
  (client, roof_id) = (market.roofers[Int(roofer)], market.roof_ids[Int(roofer)])
  seen = client.send(Server.roofs.planner(roof_id)).roof.details
  slopes = List.filled_by(count, id => Slope { ..seen.slopes[0], id })
  change = Server.roofs.update(roof_id, Edit.of(seen, RoofDetails { ..seen, slopes }))
  if ledger.is_fixed(roof_id) {
    expect client.send(change) fails e and e.kind is :invalid
  } else {
    _ = client.send(change)
    ledger.slope_counts[Int(roofer)] = count
  }
}

fn set_spares(market: Market, edit ledger: Ledger, roofer: Roofer, spares_percent: SparesPercent) {
  (client, roof_id) = (market.roofers[Int(roofer)], market.roof_ids[Int(roofer)])
  seen = client.send(Server.roofs.planner(roof_id)).roof.details
  change = Server.roofs.update(roof_id, Edit.of(seen, RoofDetails { ..seen, spares_percent }))
  if ledger.is_fixed(roof_id) {
    expect client.send(change) fails e and e.kind is :invalid
  } else {
    _ = client.send(change)
    ledger.percents[Int(roofer)] = spares_percent
  }
}

fn close(market: Market, edit ledger: Ledger, at: Int, ending: Ending) {
  deal = copy ledger.deals[at]
  (client, call, status) = match ending {
    :accept => (market.quarry, accepting(market.quarry, deal.id), Status.accepted)
    :decline => (market.quarry, Server.answers.decline(deal.id, ""), Status.declined)
    :withdraw =>
      (market.roofers[Int(deal.roofer)], Server.offers.withdraw(deal.id), Status.withdrawn)
  }

  if deal.status is not :waiting {
    expect client.send(call) fails e and e.kind is :forbidden
  } else if ending is :accept and ledger.short(deal).size + ledger.recoloured(deal).size > 0 {
    expect client.send(call) fails e and e.message.starts_with("Nothing was sold.")
  } else {
    client.send(call)
    ledger.deals[at].status = status
    if ending is :accept {
      for place, slates in deal.slates { ledger.stock[place] -= slates }
    }
  }
}

fn correct(quarry: TestClient, lot: StockedLot, change: fn(edit LotDetails)) {
  all = quarry.send(Server.lots.all())
  seen = (all.first_where(it => it.number == lot.number) else panic("it's gone")).details()
  var details = copy seen
  change(edit details)
  _ = quarry.send(Server.lots.update(lot.number, Edit.of(seen, details)))
}

fn disable_and_enable(edit market: Market, edit ledger: Ledger, roofer: Roofer) {
  id = id_of(market.quarry, roofer.name)
  expect market.quarry.send(Server.offers.count_waiting(id))
    == ledger.deals.count(deal => deal.roofer == roofer and deal.status is :waiting)
  for is_disabled in [true, false] {
    market.quarry.send(Server.people.set_disabled(id, is_disabled))
  }

  market.roofers[Int(roofer)] = signed_in(roofer.name)
  for edit deal in ledger.deals {
    if deal.roofer == roofer and deal.status is :waiting { deal.status = :declined }
  }
}

fn expect_offers(user: TestClient, ledger: Ledger, deals: [Deal]) {
  listed = user.send(Server.offers.list()).reversed()
  expect listed.map(it => (it.id, it.status, it.slates, it.list_price.units))
    == deals.map(it => (it.id, it.status, it.slates.sum(), it.pence_at(it.labels)))
  expect listed.map(it => (it.is_short, it.has_changed_colour, it.list_price_today?.units))
    == deals.map(it => {
      (ledger.short(it).size > 0, ledger.recoloured(it).size > 0, ledger.pence_today(it))
    })

  oldest = deals.first_where(it => it.status is :waiting) else return
  Warnings { shortages, colours, prices, list_price_today } =
    user.send(Server.offers.one(oldest.id)).warnings
  expect shortages.map(it => it.lot) == ledger.short(oldest)
  expect colours.map(it => it.lot) == ledger.recoloured(oldest)
  expect prices.map(it => it.lot) == ledger.repriced(oldest)
  expect list_price_today?.units == ledger.pence_today(oldest)
}

fn expect_agreement(market: Market, ledger: Ledger) {
  as_listed = StockedLot.all.sorted_by(lot => lot.number).map(lot => ledger.stock[Int(lot)])
  expect counts(market.roofers[0]) == as_listed.filter(count => count > 0)
  expect market.quarry.send(Server.offers.count_to_answer())
    == ledger.deals.count(deal => deal.status is :waiting)
  expect_offers(market.quarry, ledger, ledger.deals)
  for roofer in Roofer.all {
    expect_offers(
      market.roofers[Int(roofer)],
      ledger,
      ledger.deals.filter(it => it.roofer == roofer),
    )
  }
}

test "the server agrees with a plain ledger" (steps: Steps) with scenarios {
  set_time_limit(5m)
  play(() => {
    (quarry, roofers) = (quarry_with(three_lots), Roofer.all.map(roofer => joined(roofer.name)))
    roof_ids = roofers.map(roofer => add_roof(roofer, "Shed", []))
    var market = Market { quarry, roofers, roof_ids }, ledger = Ledger {}

    // Each day opens with two offers for the same slates, so that even a short one has a sale.
    opening: List<Step> = [
      :set_slopes(:bo, 2), :set_spares(:bo, 10), :offer(:ann, :countess, :duchess),
      :offer(:bo, :countess, :ladies),
    ]
    for step in opening + steps {
      match step {
        :offer(roofer, one, other) => offer(market, edit ledger, roofer, [one, other])
        :close(at, ending) => close(market, edit ledger, Int(at) % ledger.deals.size, ending)
        :recount(lot, count) => {
          correct(market.quarry, lot, it => it.count = count)
          ledger.stock[Int(lot)] = count
        }
        :recolour(lot, is_green) => {
          correct(market.quarry, lot, it => it.colour = if is_green { :green } else { :heather })
          ledger.labels.is_green[Int(lot)] = is_green
        }
        :reprice(lot, is_doubled) => {
          pence = if is_doubled { lot.pence * 2 } else { lot.pence }
          correct(market.quarry, lot, it => it.price = Pounds.units(pence))
          ledger.labels.pence[Int(lot)] = pence
        }
        :disable_and_enable(roofer) => disable_and_enable(edit market, edit ledger, roofer)
        :set_slopes(roofer, count) => set_slopes(market, edit ledger, roofer, count)
        :set_spares(roofer, percent) => set_spares(market, edit ledger, roofer, percent)
        :start_another_roof(roofer) => {
          ledger.percents[Int(roofer)] = 0
          ledger.slope_counts[Int(roofer)] = 1
          market.roof_ids[Int(roofer)] = add_roof(market.roofers[Int(roofer)], "Shed", [])
        }
        :crash => {
          kill()
          start([])
        }
      }

      expect_agreement(market, ledger)
    }
  })
}
