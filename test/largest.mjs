#!/usr/bin/env node
// Runs the built server with the largest building that it allows, 100 floors of 50 apartments, and
// checks the visits, the spread and where to go back. A third of it has sightings, after a year of
// monthly treatments.
import assert from "node:assert/strict";
import { spawn } from "node:child_process";
import { randomUUID } from "node:crypto";
import { once } from "node:events";
import { mkdtempSync, rmSync } from "node:fs";
import { tmpdir } from "node:os";
import { join } from "node:path";
import { setTimeout as sleep } from "node:timers/promises";

const login = { email: "manager@example.com", password: randomUUID() };
const DATA = mkdtempSync(join(tmpdir(), "largest-"));
const env = { ...process.env, DATA, ADMIN_EMAIL: login.email, ADMIN_PASSWORD: login.password };
const server = spawn(process.env.PROGRAM, { env, stdio: "ignore" });
const exited = once(server, "exit");
let cookie = "";

async function call(name, args = {}) {
  const reply = await fetch(`${process.env.URL}/_calls/${name}`, {
    method: "POST",
    headers: { "content-type": "application/json", origin: process.env.URL, cookie },
    body: JSON.stringify(args),
  });
  const body = await reply.text();
  assert.equal(reply.status, 200, `${name}: ${body}`);
  cookie = reply.headers.get("set-cookie")?.split(";")[0] ?? cookie;
  return JSON.parse(body);
}

async function timed(name, args) {
  const start = performance.now();
  const result = await call(name, args);
  console.log(`${name} took ${Math.round(performance.now() - start)} ms`);
  return result;
}

async function waitUntilServing() {
  for (let tries = 0; tries < 300; tries++) {
    if (await fetch(`${process.env.URL}/healthz`).then((reply) => reply.ok, () => false)) return;
    await sleep(100);
  }
  assert.fail("the server didn't start");
}

const daysAgo = (days) => new Date(Date.now() - days * 86_400_000).toISOString();

try {
  await waitUntilServing();
  await call("account/sign_in", login);
  assert.equal(await timed("apartments/add_floors", { lowest: 0, highest: 99, width: 50 }), 5000);
  const apartments = await call("apartments/list");
  const idsWhere = (test) => apartments.filter((it) => test(it.details.place)).map((it) => it.id);

  for (let month = 1; month <= 12; month++) {
    await call("treatments/record", { apartment_ids: idsWhere(() => true), at: daysAgo(30 * month) });
  }

  const alone = idsWhere(({ floor, position }) => floor === 0 && position === 10);
  await call("treatments/record", { apartment_ids: alone, at: daysAgo(5) });

  // Floors 1, 4, 7 and so on have sightings, so each visit is three floors, and floor 99 is in none.
  const affected = idsWhere(({ floor }) => floor % 3 === 1);
  for (let done = 0; done < affected.length; done += 10) {
    const reportIn = (apartment_id) => call("reports/add", { apartment_id, finding: "cockroaches" });
    await Promise.all(affected.slice(done, done + 10).map(reportIn));
  }

  const survey = await timed("survey/current");
  assert.equal(survey.visits.length, 33);
  assert.equal(survey.apartments.filter((it) => it.visit).length, 4950);
  assert.deepEqual((await timed("spread/cases")).map((it) => it.name), ["010"]);

  // Treating only the affected floors misses those on each side of them.
  await timed("treatments/record", { apartment_ids: affected });
  const [apartment_id] = idsWhere(({ floor }) => floor === 2);
  await timed("failed_tries/record", { apartment_id, reason: "refused" });
  const left = (await timed("survey/current")).apartments;
  assert.equal(left.filter((it) => it.missed).length, 3300);
  assert.equal(left.filter((it) => it.follow_up).length, 1650);
  assert.deepEqual(left.filter((it) => it.tries).map((it) => it.name), ["201"]);

  const day = daysAgo(-3).slice(0, 10);
  await timed("bookings/book", { seen: [{ apartment_id }], day });
  const { booked, entries } = await timed("timeline/of", { apartment_id });
  assert.equal(booked, day);
  await timed("failed_tries/remove", { seen: entries[0].stamp });
} finally {
  server.kill();
  await exited;
  rmSync(DATA, { recursive: true });
}
