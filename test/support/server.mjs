// Runs the built server, and calls it as the page does.
import assert from "node:assert/strict";
import { spawn } from "node:child_process";
import { randomUUID } from "node:crypto";
import { once } from "node:events";
import { cpSync, mkdtempSync, rmSync } from "node:fs";
import { tmpdir } from "node:os";
import { join } from "node:path";
import { setTimeout as sleep } from "node:timers/promises";

const password = "a-long-password";
let log = "";

async function waitFor(find) {
  for (let tries = 0; tries < 600; tries++) {
    const found = await find();
    if (found) return found;
    await sleep(100);
  }
  assert.fail(`Gave up waiting. The server's log ends:\n${log.slice(-2_000)}`);
}

async function post(path, args, cookie = "") {
  const headers = { "content-type": "application/json", "idempotency-key": randomUUID(), cookie };
  const body = JSON.stringify(args);
  const reply = await fetch(`${process.env.URL}/_calls/${path}`, { method: "POST", headers, body });
  if (!reply.ok) throw new Error(`${path}: ${reply.status} ${await reply.text()}`);
  return reply;
}

// Returns a function that makes calls as that person.
async function signIn(email) {
  const reply = await post("account/sign_in", { email, password });
  const cookie = reply.headers.getSetCookie().map(line => line.split(";")[0]).join("; ");
  return async (path, args = {}) => (await post(path, args, cookie)).json();
}

export async function invite(curator, email) {
  await curator("people/invite", { name: "Ann", email, role: "geologist" });
  const code = await waitFor(() => log.match(/\/reset#([\w-]+)/)?.[1]);
  await post("reset/set_password", { code, password });
  return signIn(email);
}

// Votes to release a core, given its row in the list.
export function release(geologist, { id, name, boxes, layers }) {
  const seen = { core_id: id, name, boxes, formation_ids: layers.map(layer => layer.id) };
  return geologist("voting/cast", { seen, choice: "release" });
}

// Calls `call` with each item, from 32 callers at once.
export async function inParallel(items, call) {
  const left = [...items];
  await Promise.all(Array.from({ length: 32 }, async () => {
    while (left.length > 0) await call(left.pop());
  }));
}

export async function millisecondsFor(call) {
  const start = performance.now();
  await call();
  return performance.now() - start;
}

// Returns a caller whose every call has to end in time.
export function within(limit, caller) {
  return async (path, args) => {
    let reply;
    const taken = await millisecondsFor(async () => { reply = await caller(path, args); });
    assert(taken < limit, `${path} took ${taken} ms, and the limit is ${limit} ms.`);
    return reply;
  };
}

// Passes `scene` the curator once the server is up, and stops the server afterward. It starts on a
// copy of the folder `library`, if there is one.
export async function play(scene, library) {
  const data = mkdtempSync(join(tmpdir(), "cores-"));
  if (library) cpSync(library, data, { recursive: true });
  const settings = { DATA: data, SMTP: "log", ADMIN_EMAIL: "cleo@example.com", ADMIN_PASSWORD: password };
  const server = spawn(process.env.PROGRAM, { env: { ...process.env, ...settings }, timeout: 300_000 });
  const stopped = once(server, "exit");
  for (const stream of [server.stdout, server.stderr]) stream.on("data", text => { log += text; });
  try {
    await waitFor(() => fetch(`${process.env.URL}/healthz`).then(reply => reply.ok, () => false));
    await scene(await signIn("cleo@example.com"));
  } finally {
    server.kill();
    await stopped;
    rmSync(data, { recursive: true });
  }
}
