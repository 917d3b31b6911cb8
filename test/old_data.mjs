// The steps that the upgrading scripts share. In each one's data, Ann has a Barn and a Cottage with
// both lots ticked, and a waiting offer for Cottage.
import assert from "node:assert/strict";
import { cpSync } from "node:fs";

// Starts the server on a copy of the data in this folder.
export async function startOn(folder) {
  cpSync(new URL(folder, import.meta.url), "data", { recursive: true });
  const { quarry, signedIn } = await import("./server.mjs");
  const ann = await signedIn("ann");
  const [barn, cottage] = await ann("roofs/list");
  assert.deepEqual([barn.name, cottage.name, cottage.status], ["Barn", "Cottage", "waiting"]);
  const [offer] = await quarry("offers/list");

  // `change` is given the barn's details, and returns those that differ. This returns its new plan.
  async function changeBarn(change) {
    const was = (await ann("roofs/planner", { id: barn.id })).roof.details;
    await ann("roofs/update", { id: barn.id, change: { was, now: { ...was, ...change(was) } } });
    return (await ann("roofs/list"))[0].plan;
  }

  // Accepts the offer as one for these slates of each lot, and no spares. Returns what's left.
  async function sell(counts) {
    const asked = counts.map((slates, at) => ({ lot: at + 1, slates, spares: 0 }));
    await quarry("answers/accept", { id: offer.id, asked, reply: "" });
    return (await ann("lots/board")).map(lot => lot.count);
  }

  return { quarry, plans: [barn.plan, cottage.plan], offer, changeBarn, sell };
}
