#!/usr/bin/env node
// Kills a real browser in the middle of a drill. It takes about two minutes, since Chromium has to
// fall behind with its saves. Run `stet build`, and then this, from the project's top.
import assert from "node:assert/strict";
import { mkdtemp, rm } from "node:fs/promises";
import { tmpdir } from "node:os";
import { join } from "node:path";
import { test } from "node:test";
import { setTimeout as sleep } from "node:timers/promises";
import { openPage, serve } from "./chromium.mjs";

const address = await serve(process.env.SITE ?? "site/tmp/site");

// The page notes the time every five seconds, and a clock shows whole ones.
const mostLost = 6;

async function shown(page) {
  const [minutes, seconds] = (await page.texts(".clock"))[0].split(":").map(Number);
  return {
    time: minutes * 60 + seconds,
    lamp: (await page.texts(".lamp"))[0],
    notices: (await page.texts(".toast")).filter(it => it.includes("You were away")).length,
  };
}

async function waitUntil(page, time) {
  while ((await shown(page)).time < time) await sleep(100);
}

async function crash({ readAt, killAt, away }) {
  const profile = await mkdtemp(join(tmpdir(), "drill-"));
  let page = await openPage(address, profile);
  try {
    await page.click("Start the drill");
    await waitUntil(page, readAt);
    await page.click("I've read it out: The pager goes off");
    await waitUntil(page, killAt);
    await page.kill();

    page = await openPage(address, profile, away);
    const back = await shown(page);
    if (away > 15 * 60) {
      assert.deepEqual([back.lamp, back.notices], ["Paused", 1]);
      assert(Math.max(readAt, killAt - mostLost) <= back.time && back.time <= killAt, `${back.time}`);
    } else {
      assert.deepEqual([back.lamp, back.notices], ["Running", 0]);
      assert(killAt + away <= back.time && back.time < killAt + away + 15, `${back.time}`);
    }

    await page.load();
    const reloaded = await shown(page);
    assert.equal(reloaded.lamp, back.lamp);
    if (back.lamp == "Paused") assert.equal(reloaded.time, back.time);
    assert(!(await page.texts(".offered .title")).includes("The pager goes off"));
  } finally {
    await page.kill();
    await rm(profile, { recursive: true, force: true, maxRetries: 5 });
  }
}

test("a drill after a crash", { concurrency: true, timeout: 300_000 }, t => Promise.all([
  { readAt: 75, killAt: 84, away: 20 * 60 },
  { readAt: 75, killAt: 84, away: 15 * 60 * 60 },
  { readAt: 75, killAt: 84, away: 5 * 60 },
  { readAt: 1, killAt: 3, away: 20 * 60 },
  { readAt: 0, killAt: 110, away: 20 * 60 },
  { readAt: 0, killAt: 110, away: 14 * 60 + 30 },
].map(it => t.test(JSON.stringify(it), () => crash(it)))));
