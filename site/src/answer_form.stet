// Where the quarry's staff accept or decline an offer.
import widgets/dialog
import ../../share/sale { Sale, sale_of }
import ../../share/slates { Note }
import ../../share/wording
import ../../src/answers
import ../../src/offers { ListedOffer, ShownOffer }
import ./offer_status { list_price_that_counts }

type Answer = accept | decline

pub view AnswerForm(offer: ShownOffer, is_stopped: Bool) {
  action send(answer: Answer, reply: Note) {
    skip if running

    if answer is :decline { return await Server.answers.decline(offer.id, reply) }
    (id, sale) = (copy offer.id, sale_of(offer.terms.plan))
    if await confirm_sale(offer, sale) { await Server.answers.accept(id, sale, reply) }
  }

  if not offer.rivals.is_empty() { <Rivals rivals={offer.rivals}/> }
  <form key={offer.id} on.submit={send(form)}>
    <label>
      "Reply to {offer.roofer}"
      <textarea name="reply" placeholder="Where to collect, or what you would take"></textarea>
    </label>
    <footer>
      <button name="answer" value="decline">"Decline"</button>
      <button name="answer" value="accept" class="primary" disabled={is_stopped}>"Accept"</button>
    </footer>
  </form>
}

view Rivals(rivals: List<ListedOffer>) {
  <div class="rivals">
    <h3>
      "Accepting this would leave {rivals.size.with_noun("other offer", "other offers")} short"
    </h3>
    <ul class="list">
      for rival in rivals {
        <li>
          <div>
            <a href="/offers/{rival.id}">{rival.roof_name}</a>
            <small>"{rival.roofer}, for {wording.slate_count(rival.slates)}"</small>
          </div>
          <span class="number">{wording.pounds(rival.amount)}</span>
        </li>
      }
    </ul>
  </div>
}

pub fn confirm_sale(offer: ShownOffer, sale: Sale) -> Bool {
  amount = wording.pounds(offer.terms.amount)
  today = wording.pounds(list_price_that_counts(offer))
  await dialog.confirm(
    "Sell {wording.slate_count(sale.sum(line => line.slates))} for {amount}?",
    detail: "They list at {today} today. They all leave the board at once, and this can't be undone.",
    accept: "Sell the slates",
  )
}
