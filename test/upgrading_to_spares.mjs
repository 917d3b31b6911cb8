#!/usr/bin/env node
// Starts on data that was saved by the last build that had no spares. Ann has two roofs like the
// cottage in src/slopes.tests, with both lots ticked, and a waiting offer for Cottage.
import assert from "node:assert/strict";
import { cpSync } from "node:fs";

cpSync(new URL("no_spares_data", import.meta.url), "data", { recursive: true });
const { quarry, signedIn } = await import("./server.mjs");

const ann = await signedIn("ann");
const spares = plan => [plan.spares_percent, plan.loads_v2.map(load => load.spares)];
const [barn, cottage] = await ann("roofs/list");
assert.deepEqual([barn.name, cottage.name, cottage.status], ["Barn", "Cottage", "waiting"]);
for (const { plan } of [barn, cottage]) assert.deepEqual(spares(plan), [0, [0, 0]]);

const { details } = (await ann("roofs/planner", { id: barn.id })).roof;
const now = { ...details, spares_percent: 5 };
await ann("roofs/update", { id: barn.id, change: { was: details, now } });
assert.deepEqual(spares((await ann("roofs/list"))[0].plan), [5, [5, 17]]);

const [{ id, slates, list_price }] = await quarry("offers/list");
assert.deepEqual([slates, list_price], [427, 630.7]);
const asked = [{ lot: 1, slates: 91, spares: 0 }, { lot: 2, slates: 336, spares: 0 }];
await quarry("answers/accept", { id, asked, reply: "" });
assert.deepEqual((await ann("lots/board")).map(lot => lot.count), [9, 64]);
process.exit(0);
