#!/usr/bin/env node
// Makes each kind of call about the library on the built server, with nearly 50,000 cores on the
// list. At that size, work that grows faster than the library stands out.
import assert from "node:assert/strict";
import { inParallel, invite, millisecondsFor, play, release, within } from "./support/server.mjs";

const coreCount = 50_000;
const importSize = 10_000;

// Each run of a hundred cores shares a bed, so one in a hundred is spared.
async function listCores(curator) {
  for (let first = 0; first < coreCount; first += importSize) {
    const row = i => `Borehole ${i},2,Chalk;Bed ${Math.floor(i / 100)}`;
    const rows = Array.from({ length: importSize }, (_, i) => row(first + i));
    await curator("catalog/import_cores", { text: ["Name,Boxes,Formations", ...rows].join("\n") });
  }
}

async function releaseAll(geologist) {
  for (let page = 1; page <= coreCount / 1_000; page++) {
    const { rows } = await geologist("cores/list", { query: { page, page_size: 1_000 } });
    await inParallel(rows, row => release(geologist, row));
  }
}

async function editCatalog(curator) {
  const details = { name: "Extra", locality: "", boxes: 1, formations: ["Chalk"], notes: "" };
  const id = await curator("catalog/add", { details });
  await curator("catalog/update", { id, warned_of: [], change: { was: details, now: { ...details, boxes: 2 } } });

  // A core can have a hundred formations, and each leaves a record when it's taken off.
  const was = { ...details, boxes: 2 };
  const deep = { ...was, formations: Array.from({ length: 100 }, (_, i) => `Slip ${i}`) };
  await curator("catalog/update", { id, warned_of: [], change: { was, now: deep } });
  const warned_of = (await curator("cores/one", { id })).row.layers.map(layer => layer.id);
  const recordCount = (await curator("formations/records")).length;
  await curator("catalog/update", { id, warned_of, change: { was: deep, now: { ...was, name: "Spare" } } });
  assert.equal((await curator("formations/records")).length, recordCount + 100);
  await curator("catalog/remove", { seen: (await curator("cores/one", { id })).row });

  const chalk = (await curator("formations/list")).find(it => it.about.name === "Chalk");
  const change = { was: chalk.about, now: { ...chalk.about, period: "cretaceous" } };
  await curator("formations/describe", { id: chalk.id, change });
  assert.equal((await curator("catalog/formation_names")).length, 537);
}

// The slowest kind of import has as many formations as will fit, which all of its cores share.
async function importDeepCores(curator) {
  const formations = [..."abcdefghijklmnopqrstuvwxyz0123456789"].join(";");
  const rows = Array.from({ length: 6_000 }, (_, i) => `${i},1,${formations}`);
  await curator("catalog/import_cores", { text: ["Name,Boxes,Formations", ...rows].join("\n") });
}

await play(async untimed => {
  await listCores(untimed);
  await releaseAll(await invite(untimed, "ann@example.com"));
  await untimed("proposal/set_target", { boxes: { was: 0, now: 100_000 } });

  // A page of cores takes one pass over the library, so it's a measure of this machine.
  const onePass = await millisecondsFor(() => untimed("cores/list", { query: {} }));
  const curator = within(2_000 + 10 * onePass, untimed);
  await importDeepCores(curator);
  await editCatalog(curator);
  const list = await curator("proposal/current");
  assert.deepEqual([list.taken.length, list.spared.length], [49_500, 500]);

  const number = await curator("disposals/approve", { seen_revision: list.revision });
  assert.equal((await curator("cores/summary")).cores, 6_500);
  assert.equal((await curator("history/list"))[0].boxes, 99_000);
  assert.equal((await curator("history/one", { number })).taken.length, 49_500);
  await editCatalog(curator);
});
