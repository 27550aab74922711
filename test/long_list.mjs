#!/usr/bin/env node
// Approves a list of nearly 50,000 cores on the built server.
import assert from "node:assert/strict";
import { invite, play } from "./support/server.mjs";

const coreCount = 50_000;
const importSize = 10_000;

// Each run of a hundred cores shares a bed, so one in a hundred is spared.
async function listCores(curator) {
  for (let first = 0; first < coreCount; first += importSize) {
    const row = i => `Borehole ${i},2,Chalk;Bed ${Math.floor(i / 100)}`;
    const rows = Array.from({ length: importSize }, (_, i) => row(first + i));
    await curator("catalog/import_cores", { text: ["Name,Boxes,Formations", ...rows].join("\n") });
  }
}

async function releaseAll(geologist) {
  for (let page = 1; page <= coreCount / 1_000; page++) {
    const { rows } = await geologist("cores/list", { query: { page, page_size: 1_000 } });
    await Promise.all(Array.from({ length: 32 }, async () => {
      while (rows.length > 0) {
        const { id, name, boxes, layers } = rows.pop();
        const seen = { core_id: id, name, boxes, formation_ids: layers.map(layer => layer.id) };
        await geologist("voting/cast", { seen, choice: "release" });
      }
    }));
  }
}

await play(async curator => {
  await listCores(curator);
  await releaseAll(await invite(curator, "ann@example.com"));
  await curator("proposal/set_target", { boxes: { was: 0, now: 100_000 } });
  const list = await curator("proposal/current");
  assert.deepEqual([list.taken.length, list.spared.length], [49_500, 500]);

  await curator("disposals/approve", { seen_revision: list.revision });
  assert.equal((await curator("cores/summary")).cores, 500);
});
