#!/usr/bin/env node
// Takes the largest meeting that's allowed through the built server: 500 holders with a trillion
// shares each, and 50 resolutions with the longest wording. One holder votes on them all.
import assert from "node:assert/strict";
import { spawn } from "node:child_process";
import { setTimeout as sleep } from "node:timers/promises";

const { PROGRAM, URL: site } = process.env;
const [email, password, shares] = ["admin@example.com", "a-long-password", 1e12];
const settings = { ADMIN_EMAIL: email, ADMIN_PASSWORD: password, SMTP: "log" };
const env = { ...process.env, ...settings };
const server = spawn(PROGRAM, { env, stdio: "ignore", timeout: 120_000 });
let cookie = "";

async function call(name, args) {
  const reply = await fetch(`${site}/_calls/${name}`, {
    method: "POST",
    headers: { "content-type": "application/json", origin: site, cookie },
    body: JSON.stringify(args),
  });
  const body = await reply.text();
  if (!reply.ok) throw new Error(`${name}: ${body}`);
  cookie ||= reply.headers.getSetCookie().map((it) => it.split(";")[0]).join("; ");
  return body && JSON.parse(body);
}

async function waitForServer() {
  for (let tries = 0; tries < 300; tries++) {
    if (await fetch(`${site}/healthz`).then((reply) => reply.ok, () => false)) return;
    await sleep(100);
  }
  throw new Error("the server didn't start");
}

function addHolder(id, number) {
  const address = number === 1 ? email : `holder${number}@example.com`;
  return call("register/add", { id, email: address, holding: { name: `Holder ${number}`, shares } });
}

try {
  await waitForServer();
  await call("account/sign_in", { email, password });
  const closes_at = new Date(Date.now() + 3_600_000).toISOString();
  const id = await call("drafting/create", { details: { title: "AGM", closes_at } });
  const motion = { title: "議".repeat(150), wording: "議".repeat(4000) };
  for (let number = 1; number <= 500; number++) await addHolder(id, number);
  for (let number = 1; number <= 50; number++) await call("resolutions/add", { id, motion });
  await assert.rejects(addHolder(id, 501), /at most 500 holders/);

  const { revision, resolutions } = await call("meetings/papers", { id });
  await call("poll/open", { id, revision });
  for (const { id: resolution_id } of resolutions) {
    await call("voting/cast", { id, resolution_id, seen: null, vote: { in_favor: shares } });
  }

  await call("poll/close", { id });
  const { decisions } = await call("results/get", { id });
  assert.deepEqual(
    decisions.map(({ tally, outcome }) => [tally.in_favor, tally.absent, outcome]),
    Array(50).fill([shares, 499 * shares, "no_quorum"]),
  );
} finally {
  server.kill();
}
