import server/scenarios { checkpoint, last_as_reply, wait }
import ./answers
import ./helpers { accept_offer, quarry_with, shed_offer, three_lots }
import ./main { play }

test "a roofer is mailed the quarry's answer, but not a sale that failed" with scenarios {
  play(() => {
    quarry = quarry_with(three_lots)
    ((_, anns), (_, bos)) = (shed_offer("ann", [1]), shed_offer("bo", [1]))
    since = checkpoint()
    accept_offer(quarry, anns)
    expect accept_offer(quarry, bos) fails _
    quarry.send(Server.answers.decline(bos, "Just gone."))
    wait(1m)

    (to_ann, to_bo) =
      (since.outgoing_calls("MAIL ann@example.com"), since.outgoing_calls("MAIL bo@example.com"))
    expect to_ann.size == 1 and to_bo.size == 1
    expect last_as_reply(to_ann).body.lines().filter(line => not line.is_blank()) == [
      "The quarry has accepted your offer of £100.00 for 91 slates, for Shed.",
      "https://app.example/offers/{anns}",
    ]
    expect last_as_reply(to_bo).contains("The quarry has declined your offer")
    expect last_as_reply(to_bo).contains("They said: Just gone.")
  })
}
