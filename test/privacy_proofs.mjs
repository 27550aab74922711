#!/usr/bin/env node
// Fails if a query that takes the State has no proof in src/privacy.stet, which stet wouldn't notice.
import assert from "node:assert/strict";
import { readdirSync, readFileSync } from "node:fs";
import { basename } from "node:path";

const read = file => readFileSync(new URL(`../src/${file}`, import.meta.url), "utf8");
const files = readdirSync(new URL("../src", import.meta.url), { recursive: true });
const queries = files.filter(file => file.endsWith(".stet")).flatMap(file =>
  [...read(file).matchAll(/^export query (\w+)\(([^{]*)/gm)]
    .filter(([, , signature]) => /\bState\b/.test(signature))
    .map(([, name]) => `${basename(file, ".stet")}.${name}`));
assert(queries.includes("cores.list"), "The queries weren't found.");

const proofs = read("privacy.stet");
const isProved = query => ["before", "after"].every(side => proofs.includes(`${side} = outcome(() => ${query}(`));
assert.deepEqual(queries.filter(query => !isProved(query)), [], "Each query needs a proof in src/privacy.stet.");
