#!/usr/bin/env node
// Takes the largest import that's allowed through the built server, from listing to disposal.
import assert from "node:assert/strict";
import { invite, millisecondsFor, play, release } from "./support/server.mjs";

const coreCount = 10_000;

// Every core has two boxes, and each run of ten cores shares a bed that no other core reaches.
function largestImport() {
  const row = i => `Borehole ${i},2,Chalk;Gault Clay;Bed ${Math.floor(i / 10)},Dorset`;
  const rows = Array.from({ length: coreCount }, (_, i) => row(i));
  return ["Name,Boxes,Formations,Locality", ...rows].join("\n").padEnd(500_000, "\n");
}

async function releaseFirstThousand(geologist) {
  for (let page = 1; page <= 20; page++) {
    const { rows } = await geologist("cores/list", { query: { page, page_size: 50 } });
    for (const row of rows) await release(geologist, row);
  }
}

// Every part of a word that all the cores have, so that no row is ruled out early.
const commonParts = ["borehole", "chalk", "gault", "clay", "bed", "dorset"].flatMap(word =>
  [...word].flatMap((_, from) => [...word.slice(from)].map((_, i) => word.slice(from, from + i + 1))));

// Each gives the nth piece of a query's field.
const costlyPieces = [
  ["search", () => "é"],
  ["search", n => `${n} `],
  ["search", n => `${commonParts[n % commonParts.length]} `],
  ["filter", n => `layers:${n},`],
  ["filter", n => `layers:${String(n).padStart(32, "0")},`],
  ["filter", n => `outlook:${n},`],
  ["filter", n => `vote:${n},`],
  ["filter", n => `${n}:1,`],
  ["sort", n => `${n},`],
];

function fillWith(piece, bytes) {
  const pieces = [];
  for (let size = 0; (size += Buffer.byteLength(piece(pieces.length))) <= bytes;) {
    pieces.push(piece(pieces.length));
  }
  return pieces.join("");
}

// Whatever is asked of the list of cores, it mustn't hold the server for much longer than usual.
// It may only refuse what's too long to be in an address.
async function tryCostlyQueries(geologist) {
  const longestAddress = 32_768;
  const usual = await millisecondsFor(() => geologist("cores/list", { query: {} }));
  for (const bytes of [1_000, longestAddress, 300_000, 1_800_000]) {
    for (const [field, piece] of costlyPieces) {
      const query = { [field]: fillWith(piece, bytes) };
      const taken = await millisecondsFor(() => geologist("cores/list", { query }).catch(error => {
        assert(bytes > longestAddress && error.message.includes(": 400 "), error.message);
      }));
      const about = `A ${field} of ${bytes} bytes (${query[field].slice(0, 20)}…)`;
      assert(taken < 1_000 + 10 * usual, `${about} took ${taken} ms, and a plain list ${usual} ms.`);
    }
  }

  const { formations } = await geologist("cores/summary");
  const beds = formations.filter(it => it.label.startsWith("Bed")).slice(0, 800);
  const filter = beds.map(it => `layers:${it.value}`).join(",");
  assert.equal((await geologist("cores/list", { query: { filter } })).total, 8_000);
}

await play(async curator => {
  const text = largestImport();
  await assert.rejects(curator("catalog/import_cores", { text: `${text}\n` }), /over 500 KB/);
  assert.equal(await curator("catalog/import_cores", { text }), coreCount);
  const geologist = await invite(curator, "ann@example.com");
  await tryCostlyQueries(geologist);
  await releaseFirstThousand(geologist);

  await curator("proposal/set_target", { boxes: { was: 0, now: 5_000 } });
  const list = await curator("proposal/current");
  assert.deepEqual([list.taken.length, list.spared.length], [900, 100]);

  await curator("disposals/approve", { seen_revision: list.revision });
  assert.equal((await curator("proposal/current")).target, 3_200);
  assert.equal((await curator("cores/summary")).cores, coreCount - 900);
  const formations = await curator("formations/list");
  assert.equal(formations.length, 1_002);
  assert.equal(formations.filter(formation => formation.held === 1).length, 100);
});
