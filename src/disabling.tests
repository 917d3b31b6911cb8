// Staff disable a roofer who has offers waiting.
import calls { Seen }
import tasks
import test_tabs { css }
import server/scenarios { TestClient, checkpoint, kill, start, wait }
import ../share/picks { Pick }
import ../share/status { Status }
import ./helpers {
  accept_offer, accepting, add_roof, counts, invited, joined, mispriced_lots, offer_for,
  offer_for_both, plan_of, quarry_with, signed_in, statuses,
}
import ./main { play, play_with_old_data }
import ./offers
import ./people
import ./roofs

// Each offer's roof, status and reply, oldest first.
fn answers_given(quarry: TestClient) -> List<Text> {
  quarry.send(Server.offers.list()).reversed().map(listed => {
    "{listed.roof_name}, {listed.status.name}: {quarry.send(Server.offers.one(listed.id)).reply}"
  })
}

test "disabling a roofer asks first, and then declines their waiting offers and no others"
    with scenarios, test_tabs {
  play(() => {
    (quarry, ann, (bo, _)) = (quarry_with(mispriced_lots), joined("ann"), invited("bo"))
    _ = offer_for_both(ann)
    (barn, forge) = (add_roof(bo, "Barn", [1]), add_roof(bo, "Forge", [2]))
    _ = (offer_for(bo, barn, 100.00), offer_for(bo, forge, 20.00))
    accept_offer(quarry, offer_for(bo, add_roof(bo, "Hut", [1]), 90.00), reply: "Bay 3.")
    bo.send(Server.offers.withdraw(offer_for(bo, add_roof(bo, "Mill", [2]), 10.00)))
    wait(1m)

    (office, since, earlier) = (quarry.open_tab("/people"), checkpoint(), answers_given(quarry))
    office.click("Disable bo@example.com")
    expect office.is_visible("2 waiting offers will be declined, and this can't be undone.")
    office.click("Cancel")
    expect answers_given(quarry) == earlier and statuses(bo).size == 4
    expect office.texts(css("nav .badge")) == ["3"]

    office.click("Disable bo@example.com")
    office.click("Disable and decline")
    declined: List<Text> = [
      "Shed, waiting: ",
      "Barn, declined: This account was disabled.",
      "Forge, declined: This account was disabled.",
      "Hut, accepted: Bay 3.",
      "Mill, withdrawn: ",
    ]

    expect answers_given(quarry) == declined and counts(ann) == [9, 300]
    expect office.texts(css("nav .badge")) == ["1"]
    expect statuses(bo) fails e and e.kind is :signed_out
    wait(1m)
    expect since.outgoing_calls("MAIL").is_empty()

    office.click("Enable bo@example.com")
    expect answers_given(quarry) == declined
    back = signed_in("bo")
    expect back.send(Server.roofs.set_picks(barn, [Pick { lot: 2 }])).is_empty()
    _ = (offer_for(back, barn, 25.00), offer_for(back, forge, 25.00))
    expect statuses(back) == [:waiting, :waiting, :withdrawn, :accepted, :declined, :declined]
  })
}

test "an old screen still says how many offers disabling will decline" with scenarios, test_tabs {
  play(() => {
    (quarry, (bo, _)) = (quarry_with(mispriced_lots), invited("bo"))
    office = quarry.open_tab("/people")
    office.set_network(:offline)
    _ = offer_for_both(bo)
    office.set_network(:ok)
    office.click("Disable bo@example.com")
    expect office.is_visible("1 waiting offer will be declined, and this can't be undone.")

    // One that's made while the question is open mustn't keep him from being disabled.
    _ = offer_for_both(bo)
    office.click("Disable and decline")
    expect statuses(quarry) == [:declined, :declined]
  })
}

test "someone who has joined the staff keeps their offers, unless an admin disables them"
    with scenarios {
  play(() => {
    (quarry, (bo, bo_id), (sam, _)) =
      (quarry_with(mispriced_lots), invited("bo"), invited("sam", :staff))
    _ = offer_for_both(bo)
    quarry.send(Server.people.set_role(bo_id, :staff))
    disabling = Server.people.set_disabled(bo_id, true)
    for refused in [signed_in("bo"), sam, joined("ann")] {
      expect refused.send(disabling) fails e and e.kind is :forbidden
    }

    expect statuses(quarry) == [:waiting]
    quarry.send(disabling)
    expect statuses(quarry) == [:declined]
  })
}

test "an offer that an earlier release left waiting isn't sold while its roofer is disabled"
    with scenarios, test_tabs {
  play_with_old_data(() => {
    (quarry, (bo, bo_id)) = (quarry_with(mispriced_lots), invited("bo"))
    (id, anns) = (offer_for_both(bo), offer_for_both(joined("ann")))
    start(["DISABLED={bo_id}"])

    reason = "This offer can't be accepted while the roofer's account is disabled."
    expect accept_offer(quarry, id) fails e
      and e.message == "Nothing was sold. The roofer's account is disabled."
    expect counts(quarry) == [100, 300] and statuses(quarry) == [:waiting, :waiting]
    expect signed_in("ann").send(Server.offers.of_disabled_roofers()).is_empty()
    office = quarry.open_tab("/offers")
    expect office.texts(css("tbody .badge")) == ["Waiting", "Roofer disabled"]
    office.visit("/offers/{anns}")
    expect not office.is_visible(reason) and not office.is_disabled("Accept")
    office.visit("/offers/{id}")
    expect office.is_visible(reason) and office.is_disabled("Accept")

    if each(true, false) {
      office.click("Decline")
      expect statuses(quarry) == [:waiting, :declined] and counts(quarry) == [100, 300]
    } else {
      quarry.send(Server.people.set_disabled(bo_id, false))
      wait(5s)
      office.click("Accept")
      office.click("Sell the slates")
      expect statuses(quarry) == [:waiting, :accepted] and counts(quarry) == [9, 204]
    }

    expect not office.is_visible(reason)
  })
}

// ## Races and crashes

test "an offer is accepted as its roofer is disabled, and is either sold or declined"
    with scenarios {
  play(() => {
    (quarry, (ann, ann_id)) = (quarry_with(mispriced_lots), invited("ann"))
    calls = [accepting(quarry, offer_for_both(ann)), Server.people.set_disabled(ann_id, true)]
    simulate(only: [], () => {
      codes = tasks.map_index(2, i => quarry.post_call(calls[i]).status())
      (status, left) = (statuses(quarry)[0], counts(quarry))
      expect (codes == [200, 200] and status is :accepted and left == [9, 204])
        or (codes == [403, 200] and status is :declined and left == [100, 300])
    })
  })
}

test "an offer is made as its roofer is disabled, and is either refused or declined"
    with scenarios {
  play(() => {
    (quarry, (ann, ann_id)) = (quarry_with(mispriced_lots), invited("ann"))
    shed = add_roof(ann, "Shed", [1, 2])
    offering = Server.offers.make(shed, Seen.of(plan_of(ann, shed)), 200.00, "")
    simulate(only: [], () => {
      codes = tasks.map_index(2, i => {
        if i == 0 {
          ann.post_call(offering).status()
        } else {
          quarry.post_call(Server.people.set_disabled(ann_id, true)).status()
        }
      })

      // It's 401 if she was signed out before her call arrived, and 403 if it was under way.
      expect (codes == [200, 200] and statuses(quarry) == [:declined])
        or (codes[0] is 401 | 403 and codes[1] == 200 and statuses(quarry).is_empty())
    })
  })
}

test "a roofer is disabled and their offers declined together, even if the server crashes"
    with scenarios {
  play(() => {
    (quarry, (ann, ann_id)) = (quarry_with(mispriced_lots), invited("ann"))
    _ = (offer_for_both(ann), offer_for_both(ann))
    _ = simulate(() => quarry.post_call(Server.people.set_disabled(ann_id, true)))
    kill()
    start([])
    is_disabled = quarry.send(Server.people.list()).any(person => person.is_disabled)
    status: Status = if is_disabled { :declined } else { :waiting }
    expect statuses(quarry) == [status, status]
  })
}
