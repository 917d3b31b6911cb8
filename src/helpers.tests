// The steps that scenes share. Each scene runs inside `play`, from main.tests.
import calls { Edit, ExportCall, Seen }
import test_tabs { BrowserTab, css }
import server/scenarios {
  Checkpoint, Reply, TestClient, anonymous, as_user, becomes_true, checkpoint, last_as_reply,
}
import ../share/joining { anyone_may_join }
import ../share/picks { Pick }
import ../share/plan { Measurements, Plan, Slope, one_slope }
import ../share/roof_details { RoofDetails }
import ../share/sale { sale_of }
import ../share/samples { countess, ladies, lot_of, usual_measurements }
import ../share/slates { Amount, Lot, LotDetails, Note, Price, Slate }
import ../share/spares { SparesPercent }
import ../share/status { Status }
import ./account
import ./answers
import ./lots
import ./offers
import ./people
import ./reset
import ./roles { Role }
import ./roofs

// ## People

// `Server.FILE.NAME(…)` makes the call that the page would. A client's `send` sends it and returns
// the result, or fails as it would on the page. `post_call` returns the whole reply.
pub fn joined(name: Str) -> TestClient {
  if not anyone_may_join { return invited(name).0 }
  since = checkpoint()
  _ = post_join(name, none)
  as_user(name).with_login(post_join(name, mailed_code(name, since)))
}

pub fn post_join(name: Str, code: Text?) -> Reply {
  anonymous().post_call(Server.account.join(name, "{name}@example.com", "a-password", code))
}

// Returns the code in the newest mail to them, which starts with that or with a link that ends in
// it.
pub fn mailed_code(name: Str, since: Checkpoint) -> Text {
  to_them: Text = "MAIL {name.lower_ascii()}@example.com"
  expect becomes_true(20s, () => not since.outgoing_calls(to_them).is_empty())
  line = copy last_as_reply(since.outgoing_calls(to_them)).body.lines()[0]
  Text(line.cut('#').1 else line)
}

// The settings in `play` add an admin, who is `signed_in("admin")`.
pub fn signed_in(name: Str) -> TestClient {
  signing_in = Server.account.sign_in("{name}@example.com", "a-password")
  as_user(name).with_login(anonymous().post_call(signing_in))
}

pub fn join_by_form(tab: BrowserTab, name: Str) {
  if not anyone_may_join {
    _ = invited(name)
    return sign_in_by_form(tab, name, "a-password")
  }

  tab.click("Create an account")
  tab.type("Email", "{name}@example.com")
  tab.type("Name", name)
  tab.type("Password", "a-password")
  since = checkpoint()
  tab.click("Join")
  tab.type("Code", mailed_code(name, since))
  tab.click("Join")
}

pub fn sign_in_by_form(tab: BrowserTab, name: Str, password: Str) {
  tab.type("Email", "{name}@example.com")
  tab.type("Password", password)
  tab.click("Sign in")
}

// Returns someone whom the admin has invited, and their account's id.
pub fn invited(name: Str, role: Role = :roofer) -> (TestClient, Text) {
  (admin, since) = (signed_in("admin"), checkpoint())
  admin.send(Server.people.invite(name, "{name}@example.com", role))
  anonymous().send(Server.reset.set_password(mailed_code(name, since), "a-password"))
  (signed_in(name), id_of(admin, name))
}

pub fn id_of(staff: TestClient, name: Str) -> Text {
  everyone = staff.send(Server.people.list())
  copy (everyone.first_where(it => it.email == "{name}@example.com") else panic("not listed")).id
}

// ## Lots

// Every lot that a helper lists is Heather. These aren't in order of length, so that a screen which
// forgets to sort them shows it.
pub const three_lots: List<Lot> = [
  countess,
  Lot { ..lot_of(2, 600, 300, 50), name: "Duchess", price: 4.00 },
  Lot { ..ladies, number: 3, count: 1_200, price: 1.10 },
]

// The cottage lays 91 of the first, and 336 of the second.
pub const cottage_lots: List<Lot> = [countess, ladies]

// The second's price is a tenth of what it should be, for staff to correct.
pub const mispriced_lots: List<Lot> = [countess, Lot { ..ladies, count: 300, price: 0.12 }]

// Returns the quarry's admin, who has listed these lots on an empty board.
pub fn quarry_with(lots: [Lot]) -> TestClient {
  quarry = signed_in("admin")
  for lot in lots {
    expect quarry.send(Server.lots.add(lot.slate, lot.details())) == lot.number
  }

  quarry
}

pub fn list_lot(
  staff: TestClient,
  name: Str,
  length: Int,
  width: Int,
  count: Int,
  price: Price,
) -> Int {
  details = LotDetails { name, colour: :heather, count, price }
  staff.send(Server.lots.add(Slate { length, width }, details))
}

// Has staff change a lot that's on the board.
pub fn change_lot(staff: TestClient, number: Int, change: fn(edit LotDetails)) {
  board = staff.send(Server.lots.board())
  seen = (board.first_where(lot => lot.number == number) else panic("not on the board")).details()
  var details = copy seen
  change(edit details)
  _ = staff.send(Server.lots.update(number, Edit.of(seen, details)))
}

// The slates left in each lot that's on the board, in the order that they were listed.
pub fn counts(user: TestClient) -> List<Int> {
  user.send(Server.lots.board()).map(lot => Int(lot.count))
}

// ## Roofs

// Returns the id of a new roof, for which these lots are ticked.
pub fn add_roof_with(roofer: TestClient, details: RoofDetails, lots: [Int]) -> Text {
  id = roofer.send(Server.roofs.add(details))
  left_out = roofer.send(Server.roofs.set_picks(id, lots.map(lot => Pick { lot })))
  expect left_out.is_empty()
  id
}

// The same, for a roof of one slope with the usual measurements.
pub fn add_roof(roofer: TestClient, name: Str, lots: [Int]) -> Text {
  add_roof_with(roofer, RoofDetails { name, slopes: one_slope(usual_measurements) }, lots)
}

pub const cottage = RoofDetails {
  name: "Cottage",
  slopes: [
    Slope { id: 1, name: "South", measurements: usual_measurements },
    Slope { id: 2, name: "North", measurements: usual_measurements },
  ],
}

pub fn add_cottage(roofer: TestClient) -> Text { add_roof_with(roofer, cottage, [1, 2]) }

pub fn add_cottage_with_spares(roofer: TestClient, percent: SparesPercent) -> Text {
  id = add_cottage(roofer)
  set_spares(roofer, id, percent)
  id
}

pub fn set_spares(roofer: TestClient, id: Str, spares_percent: SparesPercent) {
  seen = roofer.send(Server.roofs.planner(id)).roof.details
  _ = roofer.send(Server.roofs.update(id, Edit.of(seen, RoofDetails { ..seen, spares_percent })))
}

// The same, through the planner.
pub fn enter_spares(tab: BrowserTab, typed: Str) {
  tab.click("Change measurements")
  tab.type("Spares (%)", typed)
  tab.click("Save")
}

// This is for a cottage that hasn't been changed since it was added.
pub fn change_slopes(roofer: TestClient, id: Str, change: fn(edit List<Slope>)) {
  var slopes: List<Slope> = copy cottage.slopes
  change(edit slopes)
  _ = roofer.send(Server.roofs.update(id, Edit.of(cottage, RoofDetails { ..cottage, slopes })))
}

pub fn plan_of(roofer: TestClient, id: Str) -> Plan {
  listed = roofer.send(Server.roofs.list())
  copy (listed.first_where(roof => roof.id == id) else panic("not listed")).plan
}

// Each lot's rows on each slope.
pub fn rows_of(plan: Plan) -> List<List<Int>> {
  plan.loads.map(load => load.rows.map(rows => Int(rows)))
}

// ## Offers

// Offers for a roof as it's laid now, and returns the offer's id.
pub fn offer_for(roofer: TestClient, roof_id: Str, amount: Amount) -> Text {
  roofer.send(Server.offers.make(roof_id, Seen.of(plan_of(roofer, roof_id)), amount, ""))
}

// Has a new roofer offer £100 for a shed of these lots, and returns them and the offer's id.
pub fn shed_offer(name: Str, lots: [Int]) -> (TestClient, Text) {
  roofer = joined(name)
  id = offer_for(roofer, add_roof(roofer, "Shed", lots), 100.00)
  (roofer, id)
}

// Offers £200 for 91 of the first mispriced lot and 96 of the second, which list at £239.02.
pub fn offer_for_both(roofer: TestClient) -> Text {
  offer_for(roofer, add_roof(roofer, "Shed", [1, 2]), 200.00)
}

// This is for 64 Ladies, which is all that the cottage's rows leave.
pub fn offer_for_porch(roofer: TestClient, amount: Amount) -> Text {
  slopes = one_slope(Measurements { width: 1_600, height: 1_300, lap: 75 })
  offer_for(roofer, add_roof_with(roofer, RoofDetails { name: "Porch", slopes }, [2]), amount)
}

// The call that an up-to-date page makes to accept an offer, which `viewer` has to be able to open.
pub fn accepting(viewer: TestClient, id: Str, reply: Note = "") -> ExportCall<()> {
  Server.answers.accept(id, sale_of(viewer.send(Server.offers.one(id)).terms.plan), reply)
}

pub fn accept_offer(staff: TestClient, id: Str, reply: Note = "") {
  staff.send(accepting(staff, id, reply: reply))
}

// Newest first.
pub fn statuses(user: TestClient) -> List<Status> {
  user.send(Server.offers.list()).map(it => it.status)
}

// ## Reading a screen

// The rows of the table that has this label, with a bar between each two cells.
pub fn table_rows(tab: BrowserTab, label: Str) -> List<Text> {
  // A long table has an empty row at each end, which stands for those that are out of view.
  (body, filled) = ("table[aria-label='{label}'] tbody", "tr:has(td + td)")
  List.filled_by(tab.count(css("{body} {filled}")), i => {
    tab.texts(css("{body} > :nth-child({i + 1} of {filled}) > *")).join(" | ")
  })
}

// The uncovered height, the rows, the slates and the list price.
pub fn figures(tab: BrowserTab) -> List<Text> { tab.texts(css(".plan-figures dd")) }
