// A roofer's own roofs, and the lots that they've picked for each.
import calls { Edit, Seen }
import server/backend { Tx, User }
import server/private_rows { Private }
import ../share/laying
import ../share/picks { Pick, chosen, pick_of, plan_for }
import ../share/plan { Plan }
import ../share/roof_details { RoofDetails }
import ../share/slates { Lot }
import ../share/status { Status }
import ./access
import ./offers { ShownOffer }
import ./quotas
import ./rules
import ./state { Roof, State }

pub data OwnRoof { key id: Text, details: RoofDetails }

// `status` is that of the roof's latest offer. While that stands, `plan` is the one that was
// offered for, and otherwise it's how the roof would be laid from what's in the yard now.
pub data ListedRoof { key id: Text, name: Text, plan: Plan, status: Status? }

// With the board, this is all that the page needs to lay a roof by itself. `sold_out` has the
// picked lots that have since left the board.
pub data Planner {
  roof: OwnRoof,
  picks: List<Pick>,
  sold_out: List<Lot>,
  latest_offer: ShownOffer?,
  may_offer: Bool,
}

fn details_of(roof: Roof) -> RoofDetails {
  RoofDetails { name: roof.name, slopes: roof.slopes, spares_percent: roof.spares_percent }
}

fn picked_lots(db: State, roof: Roof) -> List<Lot> {
  roof.picks.map(pick => access.lot(db, pick.lot))
}

pub fn current_plan(db: State, roof: Roof) -> Plan {
  // The rule about new offers is proved from this.
  claim if succeeds and rules.are_under_their_numbers(db.lots) {
    result == laying.lay(roof.slopes, rules.choices_for(roof, db.lots), roof.spares_percent)
  }

  lots = picked_lots(db, roof)
  prove if rules.are_under_their_numbers(db.lots) {
    every pick in roof.picks {
      lots.first_where(it => it.number == pick.lot) == db.lots.row(pick.lot)
    }
  }

  prove if rules.are_under_their_numbers(db.lots) {
    chosen(roof.picks, lots) == rules.choices_for(roof, db.lots)
  }

  plan_for(roof.slopes, roof.picks, lots, roof.spares_percent)
}

// Gives the newest first.
export query list(user: User, db: State) -> List<ListedRoof> {
  access.own_roofs(db, user).map(((id, roof)) => {
    latest = access.latest_offer(db, user, id)?.offer
    plan = if latest is some(offer) and offer.status.stands() {
      offer.terms.plan
    } else {
      current_plan(db, roof)
    }

    ListedRoof { id, name: roof.name, plan, status: latest?.status }
  })
}

export query planner(user: User, db: State, id: Text) -> Planner {
  roof = access.own_roof(db, user, id)
  Planner {
    roof: OwnRoof { id, details: details_of(roof) },
    picks: roof.picks,
    sold_out: picked_lots(db, roof).filter(lot => lot.count == 0),
    latest_offer: access.latest_offer(db, user, id).map(found => offers.shown(db, user, found)),
    may_offer: access.may_offer(user),
  }
}

// Returns the new roof's id.
export mutation add(user: User, edit db: State, edit tx: Tx, details: RoofDetails) -> Text {
  claim succeeds == (quotas.unbought_roofs(old db, user.id) < quotas.most_unbought_roofs)
  claim if succeeds {
    rules.saved_roof(db, user.id, result) is some(saved)
      and saved.slopes == details.slopes
      and saved.spares_percent == (details.spares_percent else 0)
  }

  quotas.check_room_for_roof(db, user.id)
  id = tx.new_id()
  roof = Roof { name: details.name, slopes: details.slopes, spares_percent: details.spares_asked() }
  db.roofs.insert((user.id, id), Private(user.id, roof))
  id
}

export mutation update(
  user: User,
  edit db: State,
  id: Text,
  change: Edit<RoofDetails>,
) -> RoofDetails {
  claim if succeeds {
    rules.saved_roof(old db, user.id, id) is some(was)
      and change.over(details_of(was)) returns typed
      and rules.saved_roof(db, user.id, id) is some(now)
      and now.slopes == typed.slopes
      and now.spares_percent == (typed.spares_percent else 0)
      and now.picks == was.picks
  }

  claim db.roofs.differs_only_at(old db.roofs, (user.id, id))

  roof = access.roof_to_change(db, user, id)
  details = change.over(details_of(roof))
  changed = Roof {
    ..roof,
    name: details.name,
    slopes: details.slopes,
    spares_percent: details.spares_asked(),
  }

  save(edit db, user, id, changed)
  details_of(changed)
}

// A lot may sell out while its tick is on the way. That tick is left out, since it would show the
// roofer a lot that's off the board, and the rest are saved. Returns the lots that were left out.
export mutation set_picks(user: User, edit db: State, id: Text, picks: List<Pick>) -> List<Int> {
  // Whatever other people buy meanwhile, they can't get a roofer's ticks refused.
  claim succeeds
    == (rules.saved_roof(old db, user.id, id) is not none
      and rules.has_no_offer_standing(old db, id)
      and every pick in picks {
        (old db).lots.row(pick.lot) is not none and picks.count(it => it.lot == pick.lot) == 1
      })

  claim if succeeds {
    rules.saved_roof(old db, user.id, id) is some(was)
      and rules.saved_roof(db, user.id, id) is some(now)
      and now.slopes == was.slopes
      and now.spares_percent == was.spares_percent
      and (every pick in now.picks { picks.has(pick) })
      and every pick in picks {
        now.picks.has(pick)
          == (db.slates_left(pick.lot) > 0 or was.picks.any(it => it.lot == pick.lot))
      }
  }

  claim db.roofs.differs_only_at(old db.roofs, (user.id, id))

  roof = access.roof_to_change(db, user, id)
  var numbers = Set<Int>(), kept = List<Pick>(), left_out = List<Int>()
  for done, pick in picks {
    invariant every number: Int {
      picks[..done].count(it => it.lot == number) == if numbers.has(number) { 1 } else { 0 }
    }

    invariant every earlier in picks[..done] { db.lots.row(earlier.lot) is not none }
    invariant every number: Int {
      kept.count(it => it.lot == number) <= if numbers.has(number) { 1 } else { 0 }
    }

    invariant every earlier in kept { picks[..done].has(earlier) }
    invariant every earlier in picks[..done] {
      kept.has(earlier)
        == (db.slates_left(earlier.lot) > 0 or roof.picks.any(it => it.lot == earlier.lot))
    }

    if numbers.has(pick.lot) {
      fail calls.invalid("Lot {pick.lot} can only be chosen once.")
    }

    numbers.add(pick.lot)
    if access.lot(db, pick.lot).count == 0 and pick_of(roof.picks, pick.lot) is none {
      left_out.push(pick.lot)
    } else {
      kept.push(pick)
    }
  }

  // The rule about ticks is proved from this.
  prove every pick in kept {
    db.lots.row(pick.lot) is not none and kept.count(it => it.lot == pick.lot) == 1
  }

  save(edit db, user, id, Roof { ..roof, picks: kept })
  left_out
}

export mutation delete(user: User, edit db: State, seen: Seen<OwnRoof>) {
  claim if succeeds { db.roofs.row((user.id, seen.value.id)) is none }
  claim db.roofs.differs_only_at(old db.roofs, (user.id, seen.value.id))

  id = seen.value.id
  roof = access.roof_to_change(db, user, id)
  seen.check_unchanged(OwnRoof { id, details: details_of(roof) })
  db.roofs.remove((user.id, id))
}

fn save(edit db: State, user: User, id: Str, take roof: Roof) {
  db.roofs.put((user.id, id), Private(user.id, roof))
}
