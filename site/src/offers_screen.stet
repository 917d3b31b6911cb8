// A roofer's own offers, or for the quarry's staff, everyone's.
import extra/data_table { DataTable, column }
import widgets/relative_time { RelativeTime }
import widgets/tabs { Panel, Tabs }
import ../../share/wording
import ../../src/account
import ../../src/offers { ListedOffer }
import ./layout { Shell }
import ./offer_status { StatusBadge }

table Pile | label: Str | empty: Str {
  waiting  | "Waiting"  | "No offers are waiting for an answer."
  accepted | "Accepted" | "No offers have been accepted yet."
  closed   | "Closed"   | "No offers have been declined or withdrawn."
}

fn Pile.holds(self, offer: ListedOffer) -> Bool {
  match self {
    :waiting => offer.status is :waiting
    :accepted => offer.status is :accepted
    :closed => offer.status is :declined | :withdrawn
  }
}

view OffersScreen(edit pile: Pile = :waiting) at "/offers" in Shell {
  live listed = await Server.offers.list()
  live of_disabled = await Server.offers.of_disabled_roofers()
  live is_staff = await Server.account.is_staff()
  live sales = @listed.filter(offer => offer.status is :accepted)
  live title = if @is_staff { "Offers" } else { "Your offers" }

  <title>{@title}</title>
  <header>
    <hgroup>
      <h1>{@title}</h1>
      <p>
        "{wording.slate_count(@sales.sum(sale => sale.slates))} "
        if @is_staff { "sold" } else { "bought" }
        " so far, for {wording.pounds(@sales.sum(sale => sale.amount))}"
      </p>
    </hgroup>
  </header>
  <Tabs id="piles" aria-label="Offers" items={Pile.all} selected={@pile} on.select={@pile = value}>
    view label(it) { "{it.label} ({@listed.count(offer => it.holds(offer))})" }
  </Tabs>
  <Panel id="piles">
    <OfferTable
      key={@pile}
      shown={@listed.filter(offer => @pile.holds(offer))}
      of_disabled={@of_disabled}
      has_roofers={@is_staff}
      empty={@pile.empty}
    />
  </Panel>
}

view OfferTable(shown: List<ListedOffer>, of_disabled: List<Text>, has_roofers: Bool, empty: Str) {
  live columns = [
    column("roof_name", "Roof"),
    column("roofer", "Roofer"),
    column("made_at", "Made"),
    column("slates", "Slates"),
    column("list_price", "List price"),
    column("amount", "Offer"),
    column("status", "Status"),
  ].filter(it => has_roofers or it.field != "roofer")
  live table = data_table.table(shown, offer => offer.id, @columns)

  <DataTable table={@table} label="Offers" empty={empty}>
    view cell(offer, field) {
      match field {
        "roof_name" => <a class="row-link" href="/offers/{offer.id}">{offer.roof_name}</a>
        "roofer" => "{offer.roofer}"
        "made_at" => <RelativeTime at={offer.made_at} is_past/>
        "slates" => "{offer.slates.with_commas()}"
        "list_price" => <ListPrice offer={offer}/>
        "amount" => <strong>{wording.pounds(offer.amount)}</strong>
        else => <Standing offer={offer} is_roofer_disabled={of_disabled.has(offer.id)}/>
      }
    }
  </DataTable>
}

view ListPrice(offer: ListedOffer) {
  "{wording.pounds(offer.list_price)}"
  if offer.list_price_today is some(today) {
    <small class="price-today warning">"{wording.pounds(today)} today"</small>
  }
}

// Each reason that the offer can't be accepted, or else its status.
view Standing(offer: ListedOffer, is_roofer_disabled: Bool) {
  live is_stopped = offer.is_short or offer.has_changed_colour or is_roofer_disabled

  <span class="standing">
    if offer.status is :waiting and @is_stopped {
      if is_roofer_disabled { <span class="badge warning">"Roofer disabled"</span> }
      if offer.is_short { <span class="badge warning">"Short of slates"</span> }
      if offer.has_changed_colour { <span class="badge warning">"Colour changed"</span> }
    } else {
      <StatusBadge status={offer.status}/>
    }
  </span>
}
