#!/usr/bin/env node
// Takes the largest meeting that's allowed through the built server: 500 holders with a trillion
// shares each, and 50 resolutions with the longest wording. Holders from all down the register vote
// at the same time, themselves or by proxy, and the results are compared with a count made here.
import assert from "node:assert/strict";
import { spawn } from "node:child_process";
import { setTimeout as sleep } from "node:timers/promises";

const { PROGRAM, URL: site } = process.env;
const [password, shares] = ["a-long-password", 1e12];
const address = (seat) => `holder${seat}@example.com`;
const settings = { ADMIN_EMAIL: address(0), ADMIN_PASSWORD: password, SMTP: "log" };
const server = spawn(PROGRAM, { env: { ...process.env, ...settings }, timeout: 300_000 });
let log = "";
for (const stream of [server.stdout, server.stderr]) stream.on("data", (text) => (log += text));

const range = (size) => [...Array(size).keys()];
const [seats, items] = [range(500), range(50)];
const cookies = new Map();

// The chair is also the secretary, and the proxy of four holders in five.
const chair = 0;
const hasProxy = (seat) => seat % 5 !== 0;

// A holder votes on every seventh resolution, unless they're one of those who stay away.
function ownVote(seat, item) {
  if (seat % 11 === 5 || (seat + item) % 7 !== 0) return null;
  const [against, abstain] = [seat * 1_000_000_007, item + 1];
  return { in_favor: shares - against - abstain, against, abstain };
}

// The chair is against for more holders on each later resolution, so that only the earlier pass.
function proxyVote(seat, item) {
  if (!hasProxy(seat)) return null;
  const against = seat < 10 * item ? shares : 0;
  return { in_favor: shares - against, against, abstain: 0 };
}

const countedVote = (seat, item) => ownVote(seat, item) ?? proxyVote(seat, item);

function expectedDecision(item) {
  const tally = { in_favor: 0, against: 0, abstain: 0, absent: 0 };
  for (const seat of seats) {
    const vote = countedVote(seat, item) ?? { absent: shares };
    for (const [part, amount] of Object.entries(vote)) tally[part] += amount;
  }
  return { tally, outcome: tally.in_favor > tally.against ? "passed" : "rejected" };
}

async function call(seat, name, args) {
  const reply = await fetch(`${site}/_calls/${name}`, {
    method: "POST",
    headers: { "content-type": "application/json", origin: site, cookie: cookies.get(seat) ?? "" },
    body: JSON.stringify(args),
  });
  const body = await reply.text();
  if (!reply.ok) throw new Error(`${name}: ${reply.status} ${body}`);
  const given = reply.headers.getSetCookie().map((it) => it.split(";")[0]);
  if (name === "account/sign_in") cookies.set(seat, given.join("; "));
  return body && JSON.parse(body);
}

async function waitFor(what, find) {
  for (let tries = 0; tries < 600; tries++) {
    const found = await find();
    if (found) return found;
    await sleep(100);
  }
  throw new Error(`${what} never came`);
}

// Runs `act` for every seat, eight at a time.
async function forEachSeat(act) {
  const waiting = seats.values();
  await Promise.all(range(8).map(async () => { for (const seat of waiting) await act(seat); }));
}

function addHolder(id, seat) {
  const holding = { name: `Holder ${seat}`, shares };
  return call(chair, "register/add", { id, email: address(seat), holding });
}

async function openMeeting() {
  const closes_at = new Date(Date.now() + 3_600_000).toISOString();
  const id = await call(chair, "drafting/create", { details: { title: "AGM", closes_at } });
  const motion = { title: "議".repeat(150), wording: "議".repeat(4000) };
  for (const seat of seats) await addHolder(id, seat);
  for (const _ of items) await call(chair, "resolutions/add", { id, motion });
  await assert.rejects(addHolder(id, seats.length), /at most 500 holders/);
  const papers = await call(chair, "meetings/papers", { id });
  await call(chair, "poll/open", { id, revision: papers.revision });
  return papers;
}

const signIn = (seat) => call(seat, "account/sign_in", { email: address(seat), password });

async function acceptInvitation(seat) {
  const mail = new RegExp(`to "${address(seat)}": "Your account.*?/reset#(\\w+)`, "s");
  const [, code] = await waitFor("an invitation", () => log.match(mail));
  await call(seat, "reset/set_password", { code, password });
  await signIn(seat);
}

// Where both vote, the holder goes first on odd resolutions, and the proxy on even ones.
async function vote({ id, holders, resolutions }, seat) {
  if (hasProxy(seat)) {
    await call(seat, "proxies/appoint", { id, seen: null, proxy_id: holders[chair].id });
  }

  for (const item of items) {
    const [own, theirs] = [ownVote(seat, item), proxyVote(seat, item)];
    const on = { id, resolution_id: resolutions[item].id, seen: null };
    const byHolder = () => call(seat, "voting/cast", { ...on, vote: own });
    const byProxy = () =>
      call(chair, "proxies/cast", { ...on, holder_id: holders[seat].id, vote: theirs });
    if (own && item % 2 === 1) {
      await byHolder();
      if (theirs) await assert.rejects(byProxy(), /their own instructions/);
    } else {
      if (theirs) await byProxy();
      if (own) await byHolder();
    }
  }
}

async function checkCarried({ id, holders, resolutions }) {
  const carried = await call(chair, "proxies/carried", { id });
  assert.deepEqual(
    carried.map((paper) => [paper.holder_id, resolutions.map((it) => paper.votes[it.id])]),
    seats.filter(hasProxy).map((seat) => [
      holders[seat].id,
      items.map((item) => ({ split: countedVote(seat, item), is_by_proxy: !ownVote(seat, item) })),
    ]),
  );
}

async function checkResults({ id }) {
  const { present, has_quorum, decisions } = await call(seats.at(-1), "results/get", { id });
  const voters = seats.filter((seat) => items.some((item) => countedVote(seat, item)));
  assert.deepEqual([present, has_quorum], [voters.length * shares, true]);
  assert.deepEqual(
    decisions.map(({ tally, outcome }) => ({ tally, outcome })),
    items.map(expectedDecision),
  );
  assert.deepEqual([decisions[0].outcome, decisions.at(-1).outcome], ["passed", "rejected"]);
}

try {
  await waitFor("the server", () => fetch(`${site}/healthz`).then((it) => it.ok, () => false));
  await signIn(chair);
  const papers = await openMeeting();
  await forEachSeat((seat) => seat !== chair && acceptInvitation(seat));
  await forEachSeat((seat) => vote(papers, seat));
  await checkCarried(papers);
  const due = papers.details.closes_at;
  await call(chair, "poll/close", { id: papers.id, due, had_quorum: true });
  await checkResults(papers);
} finally {
  server.kill();
}
