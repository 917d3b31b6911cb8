// A tab stays on its release when the server is upgraded. With each call it sends `stet-names`,
// which stands for the fields that it knows. These are the ones that e712a5b sent, before spares.
import server/scenarios { Reply, TestClient, checkpoint, wait }
import ./account { joined }
import ./lots { counts }
import ./main { play }
import ./offers { offer_for, statuses }
import ./slopes { cottage_quarry }
import ./spares { cottage_at }

fn asks_for_reload(reply: Reply) -> Bool {
  reply.status() != 200 and reply.body.lower_ascii().contains("reload")
}

test "a tab from before spares is told to reload, and sells nothing" with scenarios {
  play(() => {
    (quarry, ann) = (cottage_quarry(), joined("ann"))
    (id, since) = (offer_for(ann, cottage_at(ann, 5), 640.00), checkpoint())
    reply = quarry.post(
      "/_calls/answers/accept?stet-names=329a14.f325dc",
      "\{\"id\":\"{id}\",\"reply\":\"\"}",
    )
    wait(1m)
    expect counts(ann) == [100, 400] and statuses(ann) == [:waiting]
    expect asks_for_reload(reply) and since.outgoing_calls("MAIL").is_empty()
  })
}

const old_queries: List<Text> = [
  "lots/board?stet-names=418574.7b3c11",
  "offers/list?stet-names=7b3c11.b9b289",
  "offers/one?stet-names=1100d6.64c449.7b3c11.a2097e.b75134.d874cc.e7fcc7.fc49ea",
  "roofs/list?stet-names=7b3c11.b75134.d4e4a3",
  "roofs/planner?stet-names=1100d6.113ee7.501f19.64c449.7b3c11.a2097e.b4d94b.b75134.ce3ba2.d874cc.fc49ea",
]

test "a tab from before spares is told to reload, and isn't sent spares that it would leave out"
    with scenarios {
  query = each(old_queries)
  play(() => {
    (_, ann) = (cottage_quarry(), joined("ann"))
    roof = cottage_at(ann, 5)
    offer = offer_for(ann, roof, 640.00)
    arguments = match query.cut('?').0 {
      "offers/one" => "\{\"id\":\"{offer}\"}"
      "roofs/planner" => "\{\"id\":\"{roof}\"}"
      else => "\{}"
    }

    reply = ann.post("/_calls/{query}", arguments)
    expect asks_for_reload(reply) or (reply.status() == 200 and not reply.contains("spares"))
  })
}
