// Starts the built server for a script, and calls it as the manager.
import assert from "node:assert/strict";
import { spawn } from "node:child_process";
import { randomUUID } from "node:crypto";
import { once } from "node:events";
import { mkdtempSync, rmSync } from "node:fs";
import { tmpdir } from "node:os";
import { join } from "node:path";
import { setTimeout as sleep } from "node:timers/promises";

const login = { email: "manager@example.com", password: randomUUID() };
export let cookie = "";

export async function call(name, args = {}) {
  const reply = await fetch(`${process.env.URL}/_calls/${name}`, {
    method: "POST",
    headers: { "content-type": "application/json", origin: process.env.URL, cookie },
    body: JSON.stringify(args),
  });
  const body = await reply.text();
  assert.equal(reply.status, 200, `${name}: ${body}`);
  cookie = reply.headers.get("set-cookie")?.split(";")[0] ?? cookie;
  return JSON.parse(body);
}

export async function timed(name, args) {
  const start = performance.now();
  const result = await call(name, args);
  console.log(`${name} took ${Math.round(performance.now() - start)} ms`);
  return result;
}

async function waitUntilServing() {
  for (let tries = 0; tries < 300; tries++) {
    if (await fetch(`${process.env.URL}/healthz`).then((reply) => reply.ok, () => false)) return;
    await sleep(100);
  }
  assert.fail("the server didn't start");
}

export const daysAgo = (days) => new Date(Date.now() - days * 86_400_000).toISOString();

export async function withServer(steps) {
  const DATA = mkdtempSync(join(tmpdir(), "treat-together-"));
  const env = { ...process.env, DATA, ADMIN_EMAIL: login.email, ADMIN_PASSWORD: login.password };
  const server = spawn(process.env.PROGRAM, { env, stdio: "ignore" });
  const exited = once(server, "exit");
  try {
    await waitUntilServing();
    await call("account/sign_in", login);
    await steps();
  } finally {
    server.kill();
    await exited;
    rmSync(DATA, { recursive: true });
  }
}
