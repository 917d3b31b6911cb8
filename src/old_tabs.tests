// A tab stays on its release when the server is upgraded. The calls with `stet-names` are as the
// page of e712a5b sent them, which is the last release before spares.
import server/scenarios { checkpoint, wait }
import ./helpers {
  add_cottage_with_spares, cottage_lots, counts, joined, offer_for, quarry_with, statuses,
}
import ./main { play }
import ./roofs

test "a tab from before spares is told to reload, and sells nothing" with scenarios {
  play(() => {
    (quarry, ann) = (quarry_with(cottage_lots), joined("ann"))
    (id, since) = (offer_for(ann, add_cottage_with_spares(ann, 5), 640.00), checkpoint())
    reply = quarry.post(
      "/_calls/answers/accept?stet-names=329a14.f325dc",
      "\{\"id\":\"{id}\",\"reply\":\"\"}",
    )
    wait(1m)
    expect counts(ann) == [100, 400] and statuses(ann) == [:waiting]
    expect reply.status() != 200 and reply.contains("This page is out of date. Please reload it.")
    expect since.outgoing_calls("MAIL").is_empty()
  })
}

const old_queries: List<Text> = [
  "lots/board?stet-names=418574.7b3c11",
  "offers/list?stet-names=7b3c11.b9b289",
  "offers/one?stet-names=1100d6.64c449.7b3c11.a2097e.b75134.d874cc.e7fcc7.fc49ea",
  "roofs/list?stet-names=7b3c11.b75134.d4e4a3",
  "roofs/planner?stet-names=1100d6.113ee7.501f19.64c449.7b3c11.a2097e.b4d94b.b75134.ce3ba2.d874cc.fc49ea",
]

// The tab asks for a reload by itself if a plan comes without `loads`.
test "a tab from before spares can't read any reply whose spares it would leave out"
    with scenarios {
  query = each(old_queries)
  play(() => {
    (_, ann) = (quarry_with(cottage_lots), joined("ann"))
    roof = add_cottage_with_spares(ann, 5)
    offer = offer_for(ann, roof, 640.00)
    arguments = match query.cut('?').0 {
      "offers/one" => "\{\"id\":\"{offer}\"}"
      "roofs/planner" => "\{\"id\":\"{roof}\"}"
      else => "\{}"
    }

    reply = ann.post("/_calls/{query}", arguments)
    sent = fields_in(reply.body)
    expect reply.status() == 200 and not (sent.has("spares") and sent.has("loads"))
  })
}

// The fields that each release sends in a plan, oldest first. Add a line when they change.
const plan_fields: List<Str> = [
  "slopes id name measurements width height lap loads lot colour slate length price rows",
  "slopes id name measurements width height lap loads lot colour slate length price rows spares spares_percent",
  "slopes id name measurements width height lap loads_v2 lot colour slate length price rows spares spares_percent",
]

// The name of every field in some JSON, at any depth.
fn fields_in(json: Str) -> List<Text> {
  parts = json.split_text("\":").list()
  parts[..parts.size - 1].map(part => Text(part.cut_last('"').1 else panic("it has no quote")))
}

// Stet only tells a tab to reload if one of the fields that it knows has gone.
test "no earlier release's tab can read a plan that has a field which it doesn't know"
    with scenarios {
  play(() => {
    (_, ann) = (quarry_with(cottage_lots), joined("ann"))
    _ = add_cottage_with_spares(ann, 5)
    sent = fields_in(ann.post_call(Server.roofs.list()).json_at("0.plan"))
    releases = plan_fields.map(fields => fields.words().list())
    expect sent.all(field => releases[releases.size - 1].has(field))
    for known in releases {
      expect sent.all(field => known.has(field)) or known.any(field => not sent.has(field))
    }
  })
}
