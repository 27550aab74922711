#!/usr/bin/env node
// Takes the largest import that's allowed through the built server, from listing to disposal.
import assert from "node:assert/strict";
import { spawn } from "node:child_process";
import { randomUUID } from "node:crypto";
import { once } from "node:events";
import { mkdtempSync, rmSync } from "node:fs";
import { tmpdir } from "node:os";
import { join } from "node:path";
import { setTimeout as sleep } from "node:timers/promises";

const password = "a-long-password";
const coreCount = 10_000;
const data = mkdtempSync(join(tmpdir(), "cores-"));
const settings = { DATA: data, SMTP: "log", ADMIN_EMAIL: "cleo@example.com", ADMIN_PASSWORD: password };
const server = spawn(process.env.PROGRAM, { env: { ...process.env, ...settings }, timeout: 300_000 });
const stopped = once(server, "exit");
let log = "";
for (const stream of [server.stdout, server.stderr]) stream.on("data", text => { log += text; });

async function waitFor(find) {
  for (let tries = 0; tries < 600; tries++) {
    const found = await find();
    if (found) return found;
    await sleep(100);
  }
  assert.fail(`Gave up waiting. The server's log ends:\n${log.slice(-2_000)}`);
}

async function post(path, args, cookie = "") {
  const headers = { "content-type": "application/json", "idempotency-key": randomUUID(), cookie };
  const body = JSON.stringify(args);
  const reply = await fetch(`${process.env.URL}/_calls/${path}`, { method: "POST", headers, body });
  if (!reply.ok) throw new Error(`${path}: ${reply.status} ${await reply.text()}`);
  return reply;
}

// Returns a function that makes calls as that person.
async function signIn(email) {
  const reply = await post("account/sign_in", { email, password });
  const cookie = reply.headers.getSetCookie().map(line => line.split(";")[0]).join("; ");
  return async (path, args = {}) => (await post(path, args, cookie)).json();
}

async function invite(curator, email) {
  await curator("people/invite", { name: "Ann", email, role: "geologist" });
  const code = await waitFor(() => log.match(/\/reset#([\w-]+)/)?.[1]);
  await post("reset/set_password", { code, password });
  return signIn(email);
}

// Every core has two boxes, and each run of ten cores shares a bed that no other core reaches.
function largestImport() {
  const row = i => `Borehole ${i},2,Chalk;Gault Clay;Bed ${Math.floor(i / 10)},Dorset`;
  const rows = Array.from({ length: coreCount }, (_, i) => row(i));
  return ["Name,Boxes,Formations,Locality", ...rows].join("\n").padEnd(500_000, "\n");
}

async function releaseFirstThousand(geologist) {
  for (let page = 1; page <= 20; page++) {
    const { rows } = await geologist("cores/list", { query: { page, page_size: 50 } });
    for (const { id, name, boxes, layers } of rows) {
      const seen = { core_id: id, name, boxes, formation_ids: layers.map(layer => layer.id) };
      await geologist("voting/cast", { seen, choice: "release" });
    }
  }
}

async function millisecondsFor(call) {
  const start = performance.now();
  await call();
  return performance.now() - start;
}

// Every part of a word that all the cores have, so that no row is ruled out early.
const commonParts = ["borehole", "chalk", "gault", "clay", "bed", "dorset"].flatMap(word =>
  [...word].flatMap((_, from) => [...word.slice(from)].map((_, i) => word.slice(from, from + i + 1))));

// Each gives the nth piece of a query's field.
const costlyPieces = [
  ["search", () => "é"],
  ["search", n => `${n} `],
  ["search", n => `${commonParts[n % commonParts.length]} `],
  ["filter", n => `layers:${n},`],
  ["filter", n => `layers:${String(n).padStart(32, "0")},`],
  ["filter", n => `outlook:${n},`],
  ["filter", n => `vote:${n},`],
  ["filter", n => `${n}:1,`],
  ["sort", n => `${n},`],
];

function fillWith(piece, bytes) {
  const pieces = [];
  for (let size = 0; (size += Buffer.byteLength(piece(pieces.length))) <= bytes;) {
    pieces.push(piece(pieces.length));
  }
  return pieces.join("");
}

// Whatever is asked of the list of cores, it mustn't hold the server for much longer than usual.
// It may only refuse what's too long to be in an address.
async function tryCostlyQueries(geologist) {
  const longestAddress = 32_768;
  const usual = await millisecondsFor(() => geologist("cores/list", { query: {} }));
  for (const bytes of [1_000, longestAddress, 300_000, 1_800_000]) {
    for (const [field, piece] of costlyPieces) {
      const query = { [field]: fillWith(piece, bytes) };
      const taken = await millisecondsFor(() => geologist("cores/list", { query }).catch(error => {
        assert(bytes > longestAddress && error.message.includes(": 400 "), error.message);
      }));
      const about = `A ${field} of ${bytes} bytes (${query[field].slice(0, 20)}…)`;
      assert(taken < 1_000 + 10 * usual, `${about} took ${taken} ms, and a plain list ${usual} ms.`);
    }
  }

  const { formations } = await geologist("cores/summary");
  const beds = formations.filter(it => it.label.startsWith("Bed")).slice(0, 800);
  const filter = beds.map(it => `layers:${it.value}`).join(",");
  assert.equal((await geologist("cores/list", { query: { filter } })).total, 8_000);
}

try {
  await waitFor(() => fetch(`${process.env.URL}/healthz`).then(reply => reply.ok, () => false));
  const curator = await signIn("cleo@example.com");
  const text = largestImport();
  await assert.rejects(curator("catalog/import_cores", { text: `${text}\n` }), /over 500 KB/);
  assert.equal(await curator("catalog/import_cores", { text }), coreCount);
  const geologist = await invite(curator, "ann@example.com");
  await tryCostlyQueries(geologist);
  await releaseFirstThousand(geologist);

  await curator("proposal/set_target", { boxes: { was: 0, now: 5_000 } });
  const list = await curator("proposal/current");
  assert.deepEqual([list.taken.length, list.spared.length], [900, 100]);

  await curator("disposals/approve", { seen_revision: list.revision });
  assert.equal((await curator("proposal/current")).target, 3_200);
  assert.equal((await curator("cores/summary")).cores, coreCount - 900);
  const formations = await curator("formations/list");
  assert.equal(formations.length, 1_002);
  assert.equal(formations.filter(formation => formation.held === 1).length, 100);
} finally {
  server.kill();
  await stopped;
  rmSync(data, { recursive: true });
}
