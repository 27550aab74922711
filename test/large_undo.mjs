#!/usr/bin/env node
// Undoes the largest imports on the built server. It starts on a library that the release before
// undo saved, in which Ash and Birch were listed by hand, and Cedar, Dale and Elm were imported.
import assert from "node:assert/strict";
import { inParallel, invite, play, release, within } from "./support/server.mjs";

const sheet = (count, row) => ["Name,Boxes,Formations", ...Array.from({ length: count }, (_, i) => row(i))].join("\n");
const hundred = name => Array.from({ length: 100 }, (_, i) => name(i)).join(";");

// Each has its number of cores, its number of new formations, and its nth row.
const imports = [
  [27_000, 1, i => `${i},2,Coal;Peat`],
  [51_000, 1, i => `${i},1,a`],
  [1_600, 100, i => `${i},1,${hundred(n => n)}`],
  [1_000, 100_000, i => `${i},1,${hundred(n => (100 * i + n).toString(36).padStart(3, "_"))}`],
];

// The cores that stay share a formation with those that go, which fill a shortlist and have votes.
async function undoAmongMany(curator) {
  await curator("catalog/import_cores", { text: sheet(27_000, i => `Old ${i},2,Coal`) });
  await curator("catalog/import_cores", { text: sheet(27_000, i => `New ${i},2,Coal`) });
  const geologist = await invite(curator, "ann@example.com");
  const core_ids = [];
  for (let page = 1; page <= 5; page++) {
    const { rows } = await geologist("cores/list", { query: { search: "new", page, page_size: 1_000 } });
    await inParallel(rows, async row => {
      await release(geologist, row);
      await geologist("remarks/add", { core_id: row.id, text: "Too many boxes." });
      core_ids.push(row.id);
    });
  }
  await curator("rounds/open", { core_ids, name: "Spring", quorum: 1, closes_at: "9999-12-31T23:59:00Z" });

  const { number } = await curator("imports/latest");
  assert.deepEqual(await curator("imports/preview_undo", { number }), { cores: 27_000, votes: 5_000, remarks: 5_000 });
  await curator("imports/undo", { seen_number: number });
  assert.equal((await curator("cores/summary")).cores, 27_005);
  assert.equal((await curator("rounds/records"))[0].cores, 0);
}

await play(async untimed => {
  const curator = within(10_000, untimed);
  const catalog = async () => [await curator("cores/list", { query: {} }), await curator("formations/list")];
  const before = await catalog();
  assert.deepEqual(before[0].rows.map(row => row.name), ["Ash", "Birch", "Cedar", "Dale", "Elm"]);
  assert.equal(await curator("imports/latest"), null);
  await assert.rejects(curator("imports/undo", { seen_number: 0 }), /nothing to undo/);

  let recordCount = 0;
  for (const [cores, formations, row] of imports) {
    assert.equal(await untimed("catalog/import_cores", { text: sheet(cores, row) }), cores);
    const { number } = await curator("imports/latest");
    assert.deepEqual(await curator("imports/preview_undo", { number }), { cores, votes: 0, remarks: 0 });
    await curator("imports/undo", { seen_number: number });
    assert.deepEqual(await catalog(), before);
    assert.equal(await curator("imports/latest"), null);
    assert.equal((await curator("formations/records")).length, recordCount += formations);
  }

  await undoAmongMany(curator);
}, new URL("library_before_undo", import.meta.url));
