#!/usr/bin/env node
// Takes the largest meeting that's allowed through the built server: 500 holders with a trillion
// shares each, and 50 resolutions with the longest wording. Holders from all down the register vote
// at the same time, themselves or by proxy, and the results are compared with a count made here.
// On the way they're warned, the voting is extended, and the proxy of 400 of them is disabled.
// A second meeting of that size has paper holders, forms and absent shares, and closes at its time.
// At a third, the chair carries everyone else, and votes all of their ballots in one press.
import assert from "node:assert/strict";
import { spawn } from "node:child_process";
import { setTimeout as sleep } from "node:timers/promises";

const { PROGRAM, URL: site } = process.env;
const [password, shares, day] = ["a-long-password", 1e12, 86_400_000];
const address = (seat) => `holder${seat}@example.com`;
const settings = { ADMIN_EMAIL: address(0), ADMIN_PASSWORD: password, SMTP: "log" };
const server = spawn(PROGRAM, { env: { ...process.env, ...settings }, timeout: 300_000 });
let log = "";
for (const stream of [server.stdout, server.stderr]) stream.on("data", (text) => (log += text));

const range = (size) => [...Array(size).keys()];
const [seats, items] = [range(500), range(50)];
const cookies = new Map();

// The chair is also the secretary, and the proxy of four holders in five.
const chair = 0;
const hasProxy = (seat) => seat % 5 !== 0;

// A holder votes on every seventh resolution, unless they're one of those who stay away.
function ownVote(seat, item) {
  if (seat % 11 === 5 || (seat + item) % 7 !== 0) return null;
  const [against, abstain] = [seat * 1_000_000_007, item + 1];
  return { in_favor: shares - against - abstain, against, abstain };
}

// The chair is against for more holders on each later resolution, so that only the earlier pass.
function proxyVote(seat, item) {
  if (!hasProxy(seat)) return null;
  const against = seat < 10 * item ? shares : 0;
  return { in_favor: shares - against, against, abstain: 0 };
}

const countedVote = (seat, item) => ownVote(seat, item) ?? proxyVote(seat, item);
const abstention = { in_favor: 0, against: 0, abstain: shares };

function expectedDecision(item, voteOf) {
  const tally = { in_favor: 0, against: 0, abstain: 0, absent: 0 };
  for (const seat of seats) {
    const vote = voteOf(seat, item) ?? { absent: shares };
    for (const [part, amount] of Object.entries(vote)) tally[part] += amount;
  }
  return { tally, outcome: tally.in_favor > tally.against ? "passed" : "rejected" };
}

async function call(seat, name, args) {
  const reply = await fetch(`${site}/_calls/${name}`, {
    method: "POST",
    headers: { "content-type": "application/json", origin: site, cookie: cookies.get(seat) ?? "" },
    body: JSON.stringify(args),
  });
  const body = await reply.text();
  if (!reply.ok) throw new Error(`${name}: ${reply.status} ${body}`);
  const given = reply.headers.getSetCookie().map((it) => it.split(";")[0]);
  if (name === "account/sign_in") cookies.set(seat, given.join("; "));
  return body && JSON.parse(body);
}

async function waitFor(what, find) {
  for (let tries = 0; tries < 600; tries++) {
    const found = await find();
    if (found) return found;
    await sleep(100);
  }
  throw new Error(`${what} never came`);
}

// Runs `act` for every seat, eight at a time.
async function forEachSeat(act) {
  const waiting = seats.values();
  await Promise.all(range(8).map(async () => { for (const seat of waiting) await act(seat); }));
}

function addHolder(id, seat, email = address(seat)) {
  const holding = { name: `Holder ${seat}`, shares };
  return call(chair, "register/add", { id, email, holding });
}

const closingIn = (ms) => ({ title: "AGM", closes_at: new Date(Date.now() + ms).toISOString() });

async function openMeeting(duration, emailOf) {
  const details = closingIn(day);
  const id = await call(chair, "drafting/create", { details });
  const motion = { title: "議".repeat(150), wording: "議".repeat(4000) };
  for (const seat of seats) await addHolder(id, seat, emailOf(seat));
  for (const _ of items) await call(chair, "resolutions/add", { id, motion });
  await assert.rejects(addHolder(id, seats.length), /at most 500 holders/);
  await assert.rejects(addHolder(id, seats.length, null), /at most 500 holders/);
  await call(chair, "drafting/update", { id, change: { was: details, now: closingIn(duration) } });
  const papers = await call(chair, "meetings/papers", { id });
  await call(chair, "poll/open", { id, revision: papers.revision });
  return papers;
}

const signIn = (seat) => call(seat, "account/sign_in", { email: address(seat), password });

async function acceptInvitation(seat) {
  const mail = new RegExp(`to "${address(seat)}": "Your account.*?/reset#(\\w+)`, "s");
  const [, code] = await waitFor("an invitation", () => log.match(mail));
  await call(seat, "reset/set_password", { code, password });
  await signIn(seat);
}

// Where both vote, the holder goes first on odd resolutions, and the proxy on even ones.
async function vote({ id, holders, resolutions }, seat) {
  if (hasProxy(seat)) {
    await call(seat, "proxies/appoint", { id, seen: null, proxy_id: holders[chair].id });
  }

  for (const item of items) {
    const [own, theirs] = [ownVote(seat, item), proxyVote(seat, item)];
    const on = { id, resolution_id: resolutions[item].id, seen: null };
    const byHolder = () => call(seat, "voting/cast", { ...on, vote: own });
    const byProxy = () =>
      call(chair, "proxies/cast", { ...on, holder_id: holders[seat].id, vote: theirs });
    if (own && item % 2 === 1) {
      await byHolder();
      if (theirs) await assert.rejects(byProxy(), /their own instructions/);
    } else {
      if (theirs) await byProxy();
      if (own) await byHolder();
    }
  }
}

async function checkCarried({ id, holders, resolutions }) {
  const carried = await call(chair, "proxies/carried", { id });
  assert.deepEqual(
    carried.map((paper) => [paper.holder_id, resolutions.map((it) => paper.votes[it.id])]),
    seats.filter(hasProxy).map((seat) => [
      holders[seat].id,
      items.map((item) => ({
        split: countedVote(seat, item),
        is_by_proxy: !ownVote(seat, item),
        is_from_form: false,
      })),
    ]),
  );
}

const waitForMail = (words, count) => waitFor(words, () => log.split(words).length - 1 === count);

// Returns the new closing time.
async function warnAndExtend({ id, details }) {
  await call(chair, "poll/warn", { id });
  await waitForMail("may close at any time from", 500);
  const now = new Date(Date.parse(details.closes_at) + day).toISOString();
  await call(chair, "poll/extend", { id, change: { was: details.closes_at, now } });
  await waitForMail("and now closes on", 500);
  return now;
}

async function disableChairForAWhile({ holders }) {
  const [deputy, id] = [1, holders[chair].id];
  await call(chair, "people/set_role", { id: holders[deputy].id, role: "admin" });
  await call(deputy, "people/set_disabled", { id, is_disabled: true });
  await waitForMail("or name another proxy", 400);
  await waitForMail("Please ask the secretary", 1);
  await call(deputy, "people/set_disabled", { id, is_disabled: false });
  await signIn(chair);
}

async function abstainOnTheRest({ id, resolutions }, seat) {
  for (const item of items.filter((item) => !countedVote(seat, item))) {
    const resolution_id = resolutions[item].id;
    await call(seat, "voting/cast", { id, resolution_id, seen: null, vote: abstention });
  }
}

async function checkResults({ id, details, holders }) {
  const results = await call(seats.at(-1), "results/get", { id });
  const { present, has_quorum, decisions, exceptions } = results;
  assert.deepEqual([present, has_quorum], [seats.length * shares, true]);
  assert.deepEqual(exceptions.disabled_ids, [holders[chair].id]);
  assert.ok(exceptions.opened_at && exceptions.was_short);
  assert.equal(exceptions.extended_from, details.closes_at);
  assert.deepEqual(results.form_changes, []);
  checkDecisions(decisions, (seat, item) => countedVote(seat, item) ?? abstention);
}

function checkDecisions(decisions, voteOf) {
  assert.deepEqual(
    decisions.map(({ tally, outcome }) => ({ tally, outcome })),
    items.map((item) => expectedDecision(item, voteOf)),
  );
  assert.deepEqual([decisions[0].outcome, decisions.at(-1).outcome], ["passed", "rejected"]);
}

// ## The second meeting

const isOnPaper = (seat) => seat % 2 === 1;
const sendsNoForm = (seat) => seat % 11 === 5;
const withdrawsForm = (seat) => seat % 11 === 6;
const takesPart = (seat) => !sendsNoForm(seat) && !withdrawsForm(seat);

// A form is blank on two resolutions at most, and any proxy decides the first of those.
const leftToProxy = (seat) => seat % 60;
const leftOut = (seat) => leftToProxy(seat) + 1;

// A holder with an account overrules their form on this one.
const overruled = (seat) => (3 * seat) % 50;

function formVote(seat, item) {
  if (item === leftToProxy(seat) || item === leftOut(seat)) return null;
  const against = seat < 10 * item ? shares - seat : item;
  return { in_favor: shares - against - seat, against, abstain: seat };
}

function voteWithForms(seat, item) {
  if (!takesPart(seat)) return null;
  if (!isOnPaper(seat) && item === overruled(seat)) return abstention;
  return item === leftToProxy(seat) ? proxyVote(seat, item) : formVote(seat, item);
}

async function handInForm({ id, holders, resolutions }, seat) {
  if (sendsNoForm(seat)) return;
  const holder_id = holders[seat].id;
  const save = (revision, form) => call(chair, "forms/save", { id, holder_id, revision, form });
  const on = (item) => ({ id, resolution_id: resolutions[item].id, seen: null });
  const votes = (voteOn) =>
    Object.fromEntries(items.filter(voteOn).map((item) => [resolutions[item].id, voteOn(item)]));
  const proxy_id = hasProxy(seat) ? holders[chair].id : null;
  const form = { votes: votes((item) => formVote(seat, item)), proxy_id };
  await save(0, { votes: votes(() => abstention), proxy_id: null });
  await save(1, withdrawsForm(seat) ? null : form);
  if (withdrawsForm(seat)) return;

  if (hasProxy(seat) && leftToProxy(seat) < items.length) {
    const vote = proxyVote(seat, leftToProxy(seat));
    await call(chair, "proxies/cast", { ...on(leftToProxy(seat)), holder_id, vote });
  }

  if (!isOnPaper(seat)) {
    await call(seat, "voting/cast", { ...on(overruled(seat)), vote: abstention });
    await assert.rejects(save(2, null), /used their ballot online/);
  }

  assert.deepEqual((await call(chair, "forms/get", { id, holder_id })).form.votes, form.votes);
}

async function checkMissingForms({ id, holders }) {
  const { closing } = await call(chair, "poll/choices", { id });
  const missing = seats.filter((seat) => isOnPaper(seat) && !takesPart(seat));
  assert.deepEqual(closing.refused.formless_ids, missing.map((seat) => holders[seat].id));
}

async function checkResultsWithForms({ id, holders }) {
  const results = await waitFor("the closing", () => call(chair, "results/get", { id }));
  assert.equal(results.present, seats.filter(takesPart).length * shares);
  assert.ok(results.has_quorum && results.decisions.every((it) => it.tally.absent > 0));
  checkDecisions(results.decisions, voteWithForms);
  for (const seat of seats) {
    const theirs = results.form_changes.filter((it) => it.holder_id === holders[seat].id);
    const second = withdrawsForm(seat) ? "withdrawn" : "replaced";
    assert.deepEqual(theirs.map((it) => it.action), sendsNoForm(seat) ? [] : ["recorded", second]);
  }
}

// ## The third meeting

// So that a press saves the largest ballots, each form abstains on all but these two resolutions.
// Every seventh abstains on the first as well.
const presses = new Map([[0, "in_favor"], [items.at(-1), "against"]]);
const instructs = (seat, item) => !presses.has(item) || (item === 0 && seat % 7 === 1);

function voteAfterPresses(seat, item) {
  if (seat === chair || instructs(seat, item)) return abstention;
  return { in_favor: 0, against: 0, abstain: 0, [presses.get(item)]: shares };
}

async function voteByPresses({ id, details, holders, resolutions }) {
  await forEachSeat((seat) => {
    const marked = resolutions.filter((_, item) => instructs(seat, item));
    const votes = Object.fromEntries(marked.map((it) => [it.id, abstention]));
    const [holder_id, form] = [holders[seat].id, { votes, proxy_id: holders[chair].id }];
    return seat !== chair && call(chair, "forms/save", { id, holder_id, revision: 0, form });
  });

  for (const item of items) {
    const on = { id, resolution_id: resolutions[item].id };
    await call(chair, "voting/cast", { ...on, seen: null, vote: abstention });
    const choice = presses.get(item);
    if (choice) await call(chair, "proxies/cast_for_all", { ...on, choice });
  }

  await call(chair, "poll/close", { id, due: details.closes_at, had_quorum: true });
  checkDecisions((await call(chair, "results/get", { id })).decisions, voteAfterPresses);
}

try {
  await waitFor("the server", () => fetch(`${site}/healthz`).then((it) => it.ok, () => false));
  await signIn(chair);
  const papers = await openMeeting(7 * day, address);
  await forEachSeat((seat) => seat !== chair && acceptInvitation(seat));

  // The second meeting's time runs out while the first is being voted on.
  const second = await openMeeting(30_000, (seat) => (isOnPaper(seat) ? null : address(seat)));
  await forEachSeat((seat) => handInForm(second, seat));
  await checkMissingForms(second);
  await forEachSeat((seat) => vote(papers, seat));
  await checkCarried(papers);
  await checkResultsWithForms(second);

  const [id, due] = [papers.id, await warnAndExtend(papers)];
  await disableChairForAWhile(papers);
  const close = () => call(chair, "poll/close", { id, due, had_quorum: true });
  await assert.rejects(close(), /some holders have yet to vote/);
  await forEachSeat((seat) => abstainOnTheRest(papers, seat));
  assert.deepEqual((await call(chair, "poll/choices", { id })).closing, { allowed: "all_voted" });
  await close();
  await checkResults(papers);
  await voteByPresses(await openMeeting(day, (seat) => (seat === chair ? address(seat) : null)));
} finally {
  server.kill();
}
