#!/usr/bin/env node
// Disables a roofer whose waiting offers come to 80 MB, which is more than one change may write
// by default.
import assert from "node:assert/strict";
import { idOf, joined, listLots, offerMany, quarry } from "./server.mjs";

// A day's quota is only 100 offers, so these have many lots, with the longest names.
const lots = await listLots(3_000, "🪨".repeat(60));
const offers = await offerMany(await joined("bo"), lots, 100);

await quarry("people/set_disabled", { id: await idOf("bo"), is_disabled: true });
const listed = await quarry("offers/list");
assert.deepEqual(listed.map(offer => offer.status), offers.map(() => "declined"));
process.exit(0);
