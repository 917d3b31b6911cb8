// One offer, as its roofer and the quarry both see it.
import widgets/dialog
import widgets/relative_time { RelativeTime }
import ../../share/wording
import ../../src/offers { ShownOffer }
import ./answer_form { AnswerForm }
import ./layout { Shell }
import ./load_list { LoadList }
import ./offer_status { StatusBadge, Stop, against_list, stops_of_shown }
import ./plan_picture { PlanPicture }
import ./schedules { Schedules }
import ./warnings { LotWarnings }

view OfferScreen(id: Text) at "/offers/{id}" in Shell {
  live offer = await Server.offers.one(id)
  live of_disabled = await Server.offers.of_disabled_roofers()

  <title>"Offer for {@offer.terms.roof_name}"</title>
  <OfferDetail offer={@offer} is_roofer_disabled={@of_disabled.has(id)}/>
}

pub view OfferDetail(offer: ShownOffer, is_roofer_disabled: Bool = false) {
  live terms = offer.terms
  live stops = stops_of_shown(offer, is_roofer_disabled)

  <header>
    <hgroup><h1>{@terms.roof_name}</h1><p>{wording.roof_size(@terms.plan.slopes)}</p></hgroup>
  </header>
  <div class="beside-plan offer">
    <div class="stack plan-side"><PlanPicture plan={@terms.plan}/></div>
    <div class="card stack offer-card">
      <div class="row">
        <h2>"Offer"</h2><span class="end"><StatusBadge status={offer.status}/></span>
      </div>
      <p class="amount">
        <strong>{wording.pounds(@terms.amount)}</strong>
        <span class="muted">{against_list(offer)}</span>
      </p>
      <Remark
        who="{offer.roofer} ({@terms.email}) offered"
        at={@terms.made_at}
        text={@terms.message}
      />
      if offer.closed_at is some(at) {
        <Remark who={closing(offer)} at={at} text={offer.reply}/>
      }
      for stop in @stops { <StopWarning offer={offer} stop={stop}/> }
      if offer.warnings.list_price_today is some(today) {
        (was, now) = (wording.pounds(@terms.plan.list_price()), wording.pounds(today))
        <LotWarnings
          heading="The list price was {was}, and is {now} at today's prices."
          warnings={offer.warnings.prices}
        />
      }
      if offer.may_answer {
        <AnswerForm offer={offer} is_stopped={not @stops.is_empty()}/>
      }
      if offer.may_withdraw { <WithdrawButton id={offer.id}/> }
      if offer.may_revise_roof {
        <a class="button primary" href="/roofs/{@terms.roof_id}">
          "Change the roof, and offer again"
        </a>
      }
    </div>
  </div>
  <LoadList plan={@terms.plan}/>
  <Schedules plan={@terms.plan}/>
}

fn closing(offer: ShownOffer) -> Text {
  if offer.status is :withdrawn {
    "{offer.roofer} withdrew"
  } else {
    "The quarry {offer.status.name}"
  }
}

view Remark(who: Str, at: Moment, text: Str) {
  <div class="remark">
    <small class="muted">"{who} " <RelativeTime at={at} is_past/></small>
    if not text.is_blank() { <p>{text}</p> }
  </div>
}

view StopWarning(offer: ShownOffer, stop: Stop) {
  match stop {
    :roofer_disabled => if offer.may_answer {
      <div class="alert warning" role="status">
        <strong>"This offer can't be accepted while the roofer's account is disabled."</strong>
      </div>
    }
    :short => <LotWarnings
      heading="This offer can't be accepted unless the quarry finds more slates."
      warnings={offer.warnings.shortages}
    />
    :colour_changed => <LotWarnings
      heading="This offer can't be accepted while a lot is a different colour."
      warnings={offer.warnings.colours}
    />
  }
}

view WithdrawButton(id: Text) {
  <button
    on.click={
      detail = "You can then change the roof, and offer again."
      if await dialog.confirm("Withdraw this offer?", detail: detail, accept: "Withdraw") {
        await Server.offers.withdraw(id)
      }
    }
  >
    "Withdraw the offer"
  </button>
}
