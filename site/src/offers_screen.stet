// A roofer's own offers, or for the quarry's staff, everyone's.
import fields
import extra/data_table { DataTable, column }
import widgets/relative_time { RelativeTime }
import widgets/tabs { Panel, Tabs }
import ../../share/wording
import ../../src/account
import ../../src/offers { ListedOffer }
import ./layout { Shell }
import ./offer_status { StatusBadge, stops_of_listed }

table Pile | label: Str | empty: Str {
  waiting  | "Waiting"  | "No offers are waiting for an answer."
  accepted | "Accepted" | "No offers have been accepted yet."
  closed   | "Closed"   | "No offers have been declined or withdrawn."
}

fn Pile.holds(self, offer: ListedOffer) -> Bool {
  match self {
    :waiting => offer.status is :waiting
    :accepted => offer.status is :accepted
    :closed => offer.status is :declined | :withdrawn
  }
}

view OffersScreen(edit pile: Pile = :waiting) at "/offers" in Shell {
  live listed = await Server.offers.list()
  live of_disabled = await Server.offers.of_disabled_roofers()
  live is_staff = await Server.account.is_staff()
  live sales = @listed.filter(offer => offer.status is :accepted)
  live title = if @is_staff { "Offers" } else { "Your offers" }

  <title>{@title}</title>
  <header>
    <hgroup>
      <h1>{@title}</h1>
      <p>
        "{wording.slate_count(@sales.sum(sale => sale.slates))} "
        if @is_staff { "sold" } else { "bought" }
        " so far, for {wording.pounds(@sales.sum(sale => sale.amount))}"
      </p>
    </hgroup>
  </header>
  <Tabs id="piles" aria-label="Offers" items={Pile.all} selected={@pile} on.select={@pile = value}>
    view label(it) { "{it.label} ({@listed.count(offer => it.holds(offer))})" }
  </Tabs>
  <Panel id="piles">
    <OfferTable
      key={@pile}
      shown={@listed.filter(offer => @pile.holds(offer))}
      of_disabled={@of_disabled}
      has_roofers={@is_staff}
      empty={@pile.empty}
    />
  </Panel>
}

// The table sorts by the offer's own fields. It only searches a row's fields, so whatever else a
// cell shows has to be one of these, and in its column's `also_shows`.
data OfferRow {
  offer: ListedOffer,
  slates: Text,
  list_price: Text,
  price_today: Text?,
  amount: Text,
  stops: List<Text>,  // Each reason that it can't be accepted. These take the status's place.
}

OfferRow is fields.Fields

fn row_of(offer: ListedOffer, is_roofer_disabled: Bool) -> OfferRow {
  OfferRow {
    offer,
    slates: offer.slates.with_commas(),
    list_price: wording.pounds(offer.list_price),
    price_today: offer.list_price_today.map(today => "{wording.pounds(today)} today"),
    amount: wording.pounds(offer.amount),
    stops: stops_of_listed(offer, is_roofer_disabled).map(stop => Text(stop.label)),
  }
}

view OfferTable(shown: List<ListedOffer>, of_disabled: List<Text>, has_roofers: Bool, empty: Str) {
  live disabled = Set.of(of_disabled)
  live rows = shown.map(offer => row_of(offer, @disabled.has(offer.id)))
  live columns = [
    column("offer.roof_name", "Roof"),
    column("offer.roofer", "Roofer"),
    column("offer.made_at", "Made"),
    column("offer.slates", "Slates", also_shows: ["slates"]),
    column("offer.list_price", "List price", also_shows: [
      "list_price", "price_today", "offer.list_price_today",
    ]),
    column("offer.amount", "Offer", also_shows: ["amount"]),
    column("offer.status", "Status", also_shows: ["stops"]),
  ].filter(it => has_roofers or it.field != "offer.roofer")
  live table = data_table.table(@rows, row => row.offer.id, @columns)

  <DataTable table={@table} label="Offers" empty={empty}>
    view cell(row, field) {
      offer = row.offer
      match field {
        "offer.roof_name" => <a class="row-link" href="/offers/{offer.id}">{offer.roof_name}</a>
        "offer.roofer" => "{offer.roofer}"
        "offer.made_at" => <RelativeTime at={offer.made_at} is_past/>
        "offer.slates" => "{row.slates}"
        "offer.list_price" => <ListPrice row={row}/>
        "offer.amount" => <strong>{row.amount}</strong>
        else => <StatusOrStops row={row}/>
      }
    }
  </DataTable>
}

view ListPrice(row: OfferRow) {
  "{row.list_price}"
  if row.price_today is some(today) { <small class="price-today warning">{today}</small> }
}

view StatusOrStops(row: OfferRow) {
  <span class="status-or-stops">
    for stop in row.stops { <span class="badge warning">{stop}</span> }
    if row.stops.is_empty() { <StatusBadge status={row.offer.status}/> }
  </span>
}
