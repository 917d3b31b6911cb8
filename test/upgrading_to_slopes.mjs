#!/usr/bin/env node
// Starts on data that was saved by the last build whose roofs had only one slope.
import assert from "node:assert/strict";
import { startOn } from "./old_data.mjs";

const { quarry, plans, offer, changeBarn, sell } = await startOn("one_slope_data");

const measurements = { width: 3_100, height: 2_400, lap: 75 };
const rows = plan => plan.loads_v2.map(load => [load.lot, load.rows]);
for (const plan of plans) {
  assert.deepEqual(plan.slopes.map(it => it.measurements), [measurements]);
  assert.deepEqual(rows(plan), [[1, [7]], [2, [6]]]);
}

const changed = await changeBarn(({ slopes }) => ({ slopes: [...slopes, { ...slopes[0], id: 2 }] }));
assert.deepEqual(rows(changed), [[1, [4, 3]], [2, [10, 11]]]);

assert.deepEqual([offer.slates, offer.list_price, offer.amount], [187, 342.7, 300]);
const { terms } = await quarry("offers/one", { id: offer.id });
assert.deepEqual([terms.email, terms.message], ["ann@example.com", "Friday suits."]);
assert.deepEqual(await sell([91, 96]), [9, 304]);
process.exit(0);
