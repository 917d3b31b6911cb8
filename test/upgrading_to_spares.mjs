#!/usr/bin/env node
// Starts on data that was saved by the last build that had no spares. Both roofs are like the
// cottage in src/helpers.tests.
import assert from "node:assert/strict";
import { startOn } from "./old_data.mjs";

const { plans, offer, changeBarn, sell } = await startOn("no_spares_data");

const spares = plan => [plan.spares_percent, plan.loads_v2.map(load => load.spares)];
for (const plan of plans) assert.deepEqual(spares(plan), [0, [0, 0]]);
assert.deepEqual(spares(await changeBarn(() => ({ spares_percent: 5 }))), [5, [5, 17]]);

assert.deepEqual([offer.slates, offer.list_price], [427, 630.7]);
assert.deepEqual(await sell([91, 336]), [9, 64]);
process.exit(0);
