#!/usr/bin/env node
// Fills the built server with large offers, as anyone who joins could, and checks that every query
// still answers. Together their plans are more than one request may hold in memory.
import assert from "node:assert/strict";
import { spawn } from "node:child_process";
import { readFileSync, readdirSync } from "node:fs";
import { setTimeout as sleep } from "node:timers/promises";

const [lotCount, rooferCount, offersEach] = [400, 80, 100];
const password = "a-password";
const spire = { name: "Spire", measurements: { width: 300, height: 20_000, lap: 75 } };

const settings = { SMTP: "log", ADMIN_EMAIL: "admin@example.com", ADMIN_PASSWORD: password };
const server = spawn(process.env.PROGRAM, { env: { ...process.env, ...settings } });
process.on("exit", () => server.kill());
let log = "";
for (const stream of [server.stdout, server.stderr]) stream.on("data", text => (log += text));

async function logged(pattern) {
  for (let tries = 0; tries < 3_000 && !pattern.test(log); tries++) await sleep(20);
  return log.match(pattern) ?? assert.fail(`the log doesn't have ${pattern}:\n${log}`);
}

// Returns a function that calls an export, and keeps its cookies.
function client() {
  let cookie = "";
  return async (name, args = {}) => {
    const reply = await fetch(`${process.env.URL}/_calls/${name}`, {
      method: "POST",
      headers: { "content-type": "application/json", cookie },
      body: JSON.stringify(args),
    });
    cookie = reply.headers.getSetCookie().map(it => it.split(";")[0]).join("; ") || cookie;
    const body = await reply.text();
    assert.equal(reply.status, 200, `${name} was refused: ${body}`);
    return JSON.parse(body);
  };
}

async function joined(name) {
  const [call, details] = [client(), { name, email: `${name}@example.com`, password }];
  await call("account/join", { ...details, code: null });
  const [, code] = await logged(new RegExp(`to "${name}@[^]*?mail: +(\\w{4}-\\w{4}-\\w{4})`));
  await call("account/join", { ...details, code });
  return call;
}

// Returns the roofer's offers. Each is for a roof of its own, with a row from every lot.
async function offerMany(roofer, lots) {
  const picks = lots.map(lot => ({ lot, row_limit: 1 }));
  const offers = [];
  let seen;
  while (offers.length < offersEach) {
    const roof_id = await roofer("roofs/add", { details: spire });
    await roofer("roofs/set_picks", { id: roof_id, picks });
    seen ??= (await roofer("roofs/list"))[0].plan;
    const id = await roofer("offers/make", { roof_id, seen, amount: "1.00", message: "" });
    offers.push({ id, roofer });
  }

  assert.equal(seen.bands.length, lotCount);
  return offers;
}

// These are found in the source, so that a query that's added later is tried too.
const source = new URL("../src/", import.meta.url);
const queries = readdirSync(source).filter(file => file.endsWith(".stet")).flatMap(file => {
  const found = readFileSync(new URL(file, source), "utf8").matchAll(/^export query (\w+)/gm);
  return [...found].map(([, name]) => `${file.replace(".stet", "")}/${name}`);
});

// Returns each query's reply. Staff may call them all.
async function askEverything(staff, offer_id) {
  const roof_id = await staff("roofs/add", { details: spire });
  const args = { "offers/one": { id: offer_id }, "roofs/planner": { id: roof_id } };
  const replies = {};
  for (const name of queries) replies[name] = await staff(name, args[name]);
  return replies;
}

await logged(/^ready/m);
const quarry = client();
await quarry("account/sign_in", { email: settings.ADMIN_EMAIL, password });

// Each lot has the slates for one row, so every offer is a rival of every other.
const lots = [];
while (lots.length < lotCount) {
  const details = { name: "Doubles", colour: "green", count: 3, price: "1.00", note: "" };
  lots.push(await quarry("lots/add", { slate: { length: 150, width: 100 }, details }));
}

const roofers = [];
while (roofers.length < rooferCount) roofers.push(await joined(`roofer${roofers.length}`));
const offers = (await Promise.all(roofers.map(roofer => offerMany(roofer, lots)))).flat();

const waiting = await askEverything(quarry, offers[0].id);
assert.equal(waiting["offers/count_to_answer"], offers.length);
assert.equal(waiting["offers/list"].length, offers.length);
assert.equal(waiting["offers/one"].rivals.length, offers.length - 1);

// An offer is never removed, so closing them all doesn't undo the flood.
await quarry("answers/accept", { id: offers[0].id, reply: "" });
await Promise.all(roofers.map(async roofer => {
  const own = offers.slice(1).filter(offer => offer.roofer === roofer);
  for (const { id } of own) await roofer("offers/withdraw", { id });
}));

const closed = await askEverything(quarry, offers[0].id);
assert.equal(closed["offers/count_to_answer"], 0);
assert.equal(closed["offers/list"].length, offers.length);
process.exit(0);
