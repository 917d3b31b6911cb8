// Starts the built server for a script, which then calls it as the quarry and as roofers.
import assert from "node:assert/strict";
import { spawn } from "node:child_process";
import { setTimeout as sleep } from "node:timers/promises";

const password = "a-password";
const measurements = { width: 300, height: 20_000, lap: 99 };
const slopes = Array.from({ length: 8 }, (_, id) => ({ id, name: "🪨".repeat(60), measurements }));
export const spire = { name: "Spire", slopes, spares_percent: 25 };

const settings = { SMTP: "log", ADMIN_EMAIL: "admin@example.com", ADMIN_PASSWORD: password };
const server = spawn(process.env.PROGRAM, { env: { ...process.env, ...settings } });
process.on("exit", () => server.kill());
let log = "";
for (const stream of [server.stdout, server.stderr]) stream.on("data", text => (log += text));

async function logged(pattern) {
  for (let tries = 0; tries < 3_000 && !pattern.test(log); tries++) await sleep(20);
  return log.match(pattern) ?? assert.fail(`the log doesn't have ${pattern}:\n${log}`);
}

// Returns a function that calls an export, and keeps its cookies.
function client() {
  let cookie = "";
  return async (name, args = {}) => {
    const reply = await fetch(`${process.env.URL}/_calls/${name}`, {
      method: "POST",
      headers: { "content-type": "application/json", cookie },
      body: JSON.stringify(args),
    });
    cookie = reply.headers.getSetCookie().map(it => it.split(";")[0]).join("; ") || cookie;
    const body = await reply.text();
    assert.equal(reply.status, 200, `${name} was refused: ${body}`);
    return JSON.parse(body);
  };
}

export async function joined(name) {
  const [call, details] = [client(), { name, email: `${name}@example.com`, password }];
  await call("account/join", { ...details, code: null });
  const [, code] = await logged(new RegExp(`to "${name}@[^]*?mail: +(\\w{4}-\\w{4}-\\w{4})`));
  await call("account/join", { ...details, code });
  return call;
}

export async function signedIn(name) {
  const call = client();
  await call("account/sign_in", { email: `${name}@example.com`, password });
  return call;
}

await logged(/^ready/m);
export const quarry = await signedIn("admin");

export async function idOf(name) {
  return (await quarry("people/list")).find(person => person.name === name).id;
}

// Each lot has the slates for one row on each slope and their spares, so every offer is a rival of
// every other.
export async function listLots(count, name) {
  const details = { name, colour: "green", count: 3 * slopes.length + 6, price: "1.00", note: "" };
  const lots = [];
  while (lots.length < count) {
    lots.push(await quarry("lots/add", { slate: { length: 100, width: 100 }, details }));
  }

  return lots;
}

// Returns the roofer's offers. Each is for a roof of its own, with a row from every lot on every
// slope.
export async function offerMany(roofer, lots, count) {
  const picks = lots.map(lot => ({ lot, row_limit: 1 }));
  const offers = [];
  let seen;
  while (offers.length < count) {
    const roof_id = await roofer("roofs/add", { details: spire });
    await roofer("roofs/set_picks", { id: roof_id, picks });
    seen ??= (await roofer("roofs/list"))[0].plan;
    const id = await roofer("offers/make", { roof_id, seen, amount: "1.00", message: "" });
    offers.push({ id, roofer });
  }

  assert.deepEqual(seen.loads_v2.map(load => load.rows), lots.map(() => slopes.map(() => 1)));
  assert.deepEqual(seen.loads_v2.map(load => load.spares), lots.map(() => 6));
  return offers;
}
