#!/usr/bin/env node
// Takes the longest shortlist through the built server, in a library of 50,000 cores.
import assert from "node:assert/strict";
import { inParallel, invite, millisecondsFor, play, release, within } from "./support/server.mjs";

const inHours = hours => new Date(Date.now() + hours * 3_600_000).toISOString();

// One core in ten passes through the chalk.
async function listCores(curator) {
  for (let first = 0; first < 50_000; first += 10_000) {
    const row = i => `Borehole ${i},2,${i % 10 === 0 ? "Chalk" : "Clay"}`;
    const rows = Array.from({ length: 10_000 }, (_, i) => row(first + i));
    await curator("catalog/import_cores", { text: ["Name,Boxes,Formations", ...rows].join("\n") });
  }
}

async function releaseShortlist(geologist) {
  for (let page = 1; page <= 5; page++) {
    const { rows } = await geologist("cores/list", { query: { filter: "shortlist:on", page, page_size: 1_000 } });
    await inParallel(rows, row => release(geologist, row));
  }
}

await play(async untimed => {
  await listCores(untimed);
  await untimed("proposal/set_target", { boxes: { was: 0, now: 100_000 } });
  const onePass = await millisecondsFor(() => untimed("cores/list", { query: {} }));
  const curator = within(2_000 + 10 * onePass, untimed);
  const geologist = within(2_000 + 10 * onePass, await invite(untimed, "ann@example.com"));

  await assert.rejects(curator("rounds/matching_ids", { query: {} }), /at most 5,000/);
  const core_ids = await curator("rounds/matching_ids", { query: { search: "chalk" } });
  assert.deepEqual(await curator("rounds/count_picks", { core_ids }), { cores: 5_000, boxes: 10_000, missing: [] });

  const spring = { core_ids, name: "Spring", quorum: 100, closes_at: inHours(1) };
  const [extra] = await curator("rounds/matching_ids", { query: { search: "49999" } });
  await assert.rejects(curator("rounds/open", { ...spring, core_ids: [...core_ids, extra] }), /1 to 5,000/);
  await curator("rounds/open", spring);
  await releaseShortlist(geologist);
  assert.equal((await geologist("cores/summary")).my_votes, 5_000);
  assert.equal((await curator("proposal/current")).too_few_votes.length, 5_000);

  const reason = "é".repeat(200);
  await inParallel(core_ids, core_id => curator("rounds/withdraw", { seen_number: 1, core_id, reason }));
  await curator("rounds/abandon", { seen_number: 1 });

  await curator("rounds/open", { ...spring, name: "Summer", quorum: 1 });
  await curator("rounds/postpone", { seen_number: 2, closes_at: "9999-12-31T23:59:00Z" });
  await curator("rounds/close", { seen_number: 2 });
  const list = await curator("proposal/current");
  assert.deepEqual([list.taken.length, list.spared.length], [4_999, 1]);
  const number = await curator("disposals/approve", { seen_revision: list.revision });
  assert.equal((await geologist("history/one", { number })).round, "Summer");
  const records = await geologist("rounds/records");
  assert.deepEqual(records.map(round => [round.cores, round.withdrawn.length]), [[5_000, 0], [0, 5_000]]);
});
