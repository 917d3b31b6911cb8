#!/usr/bin/env node
// Fills the built server with large offers, as anyone who joins could, and checks that every query
// still answers. Together their plans are more than one request may hold in memory.
import assert from "node:assert/strict";
import { readFileSync, readdirSync } from "node:fs";
import { idOf, joined, listLots, offerMany, quarry, spire } from "./server.mjs";

const [lotCount, rooferCount, offersEach] = [400, 80, 100];

// These are found in the source, so that a query that's added later is tried too.
const source = new URL("../src/", import.meta.url);
const queries = readdirSync(source).filter(file => file.endsWith(".stet")).flatMap(file => {
  const found = readFileSync(new URL(file, source), "utf8").matchAll(/^export query (\w+)/gm);
  return [...found].map(([, name]) => `${file.replace(".stet", "")}/${name}`);
});

// Returns each query's reply. Staff may call them all.
async function askEverything(staff, offer_id) {
  const roof_id = await staff("roofs/add", { details: spire });
  const roofer_id = await idOf("roofer0");
  const args = {
    "offers/one": { id: offer_id },
    "offers/count_waiting": { roofer_id },
    "roofs/planner": { id: roof_id },
  };
  const replies = {};
  for (const name of queries) replies[name] = await staff(name, args[name]);
  return replies;
}

const lots = await listLots(lotCount, "Doubles");
const roofers = [];
while (roofers.length < rooferCount) roofers.push(await joined(`roofer${roofers.length}`));
const offers = (await Promise.all(roofers.map(it => offerMany(it, lots, offersEach)))).flat();

const waiting = await askEverything(quarry, offers[0].id);
assert.equal(waiting["offers/count_to_answer"], offers.length);
assert.equal(waiting["offers/count_waiting"], offersEach);
assert.equal(waiting["offers/list"].length, offers.length);
assert.equal(waiting["offers/one"].rivals.length, offers.length - 1);

// An offer is never removed, so closing them all doesn't undo the flood.
const asked = lots.map(lot => ({ lot, slates: 30, spares: 6 }));
await quarry("answers/accept", { id: offers[0].id, asked, reply: "" });
await Promise.all(roofers.map(async roofer => {
  const own = offers.slice(1).filter(offer => offer.roofer === roofer);
  for (const { id } of own) await roofer("offers/withdraw", { id });
}));

const closed = await askEverything(quarry, offers[0].id);
assert.equal(closed["offers/count_to_answer"], 0);
assert.equal(closed["offers/list"].length, offers.length);
process.exit(0);
