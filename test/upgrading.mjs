#!/usr/bin/env node
// Starts on data that was saved by the last build whose roofs had only one slope. Ann has two roofs
// of 3,100 by 2,400 mm with both lots ticked, and a waiting offer for Cottage.
import assert from "node:assert/strict";
import { cpSync } from "node:fs";

cpSync(new URL("one_slope_data", import.meta.url), "data", { recursive: true });
const { quarry, signedIn } = await import("./server.mjs");

const ann = await signedIn("ann");
const south = { width: 3_100, height: 2_400, lap: 75 };
const rows = plan => plan.loads_v2.map(load => [load.lot, load.rows]);
const [barn, cottage] = await ann("roofs/list");
assert.deepEqual([barn.name, cottage.name, cottage.status], ["Barn", "Cottage", "waiting"]);
for (const { plan } of [barn, cottage]) {
  assert.deepEqual(plan.slopes.map(it => it.measurements), [south]);
  assert.deepEqual(rows(plan), [[1, [7]], [2, [6]]]);
}

const { details } = (await ann("roofs/planner", { id: barn.id })).roof;
const slopes = [...details.slopes, { ...details.slopes[0], id: 2 }];
await ann("roofs/update", { id: barn.id, change: { was: details, now: { ...details, slopes } } });
assert.deepEqual(rows((await ann("roofs/list"))[0].plan), [[1, [4, 3]], [2, [10, 11]]]);

const [{ id, slates, list_price, amount }] = await quarry("offers/list");
assert.deepEqual([slates, list_price, amount], [187, 342.7, 300]);
const { terms } = await quarry("offers/one", { id });
assert.deepEqual([terms.email, terms.message], ["ann@example.com", "Friday suits."]);
const asked = [{ lot: 1, slates: 91, spares: 0 }, { lot: 2, slates: 96, spares: 0 }];
await quarry("answers/accept", { id, asked, reply: "" });
assert.deepEqual((await ann("lots/board")).map(lot => lot.count), [9, 304]);
process.exit(0);
