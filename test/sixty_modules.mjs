#!/usr/bin/env node
// Times "Suggest an order" on the built page, in Chromium, with a full lineup. A scene's clock is
// simulated, so it can't show that this takes under two seconds.
import assert from "node:assert/strict";
import { spawn, spawnSync } from "node:child_process";
import { once } from "node:events";
import { writeFileSync } from "node:fs";
import { setTimeout as sleep } from "node:timers/promises";

const { PROGRAM, PORT, URL: site, SKIP_FILE } = process.env;
const account = { email: "admin@example.com", password: "all-aboard-now" };

if (spawnSync("chromium", ["--version"]).status !== 0) {
  writeFileSync(SKIP_FILE, "There's no chromium on the PATH.");
  process.exit(0);
}

const server = spawn(PROGRAM, {
  env: { PORT, ADMIN_EMAIL: account.email, ADMIN_PASSWORD: account.password },
  stdio: "ignore",
  timeout: 120_000,
});
const browser = spawn(
  "chromium",
  ["--headless", "--no-sandbox", "--remote-debugging-pipe", "--user-data-dir=profile"],
  { stdio: ["ignore", "ignore", "ignore", "pipe", "pipe"], timeout: 120_000 },
);

// Chromium reads commands from one pipe and answers on the other. A zero byte ends each message.
const waiting = [];
let unread = "";
browser.stdio[4].on("data", (chunk) => {
  const messages = (unread + chunk).split("\0");
  unread = messages.pop();
  for (const message of messages.map((text) => JSON.parse(text))) waiting[message.id]?.(message);
});

async function command(method, params, sessionId) {
  const reply = await new Promise((resolve) => {
    const id = waiting.push(resolve) - 1;
    browser.stdio[3].write(JSON.stringify({ id, method, params, sessionId }) + "\0");
  });
  return reply.result ?? {};
}

// Tries for up to 30 seconds.
async function until(what, isTrue) {
  for (let tries = 0; !(await isTrue()); tries++) {
    assert(tries < 300, `Gave up waiting for ${what}.`);
    await sleep(100);
  }
}

// Each of these calls is run in the page.
const inPage = {
  async call(name, args) {
    const headers = { "content-type": "application/json" };
    const reply = await fetch(`/_calls/${name}`, { method: "POST", headers, body: JSON.stringify(args) });
    if (!reply.ok) throw new Error(`${name} was refused: ${await reply.text()}`);
    return reply.json();
  },
  texts(selector) {
    return [...document.querySelectorAll(selector)].map((it) => it.textContent.trim());
  },
  // Gives the milliseconds until the page has been drawn again.
  async press(label) {
    const start = performance.now();
    [...document.querySelectorAll("button")].find((it) => it.textContent.trim() === label).click();
    await new Promise((resolve) => requestAnimationFrame(() => setTimeout(resolve)));
    return performance.now() - start;
  },
};

try {
  await until("the server", () => fetch(`${site}/healthz`).then((it) => it.ok, () => false));
  const { targetId } = await command("Target.createTarget", { url: site });
  const { sessionId } = await command("Target.attachToTarget", { targetId, flatten: true });

  async function page(name, ...args) {
    const expression = `({${inPage[name]}}).${name}(...${JSON.stringify(args)})`;
    const options = { expression, awaitPromise: true, returnByValue: true };
    const { result, exceptionDetails } = await command("Runtime.evaluate", options, sessionId);
    assert(!exceptionDetails, exceptionDetails?.exception.description);
    return result?.value;
  }

  const hasButton = async (label) => (await page("texts", "button"))?.includes(label);

  await until("the page", () => hasButton("Sign in"));
  await page("call", "account/sign_in", account);
  const day = new Date(Date.now() + 7 * 86_400_000).toISOString().slice(0, 10);
  const details = { name: "Spring Meet", venue: "", first_day: day, last_day: day };
  const show_id = await page("call", "shows/add", { details });

  // They stand from M60 down to M1, and only fit the other way round.
  const end = (track) => ({ tracks: [track], rail_height: 8 });
  const wiring = { control: "dcc", bus_gauge: 14, connector: "powerpole", note: "" };
  let west_id = null;
  for (let k = 60; k >= 1; k--) {
    const design = { name: `M${k}`, length: 1200, wiring, west: end(100 + 5 * k), east: end(105 + 5 * k) };
    west_id = await page("call", "modules/submit", { show_id, at: { west_id }, design });
  }

  await command("Page.navigate", { url: `${site}/shows/${show_id}` }, sessionId);

  // The menu may not open if it's pressed the instant that it's drawn.
  await until("the menu", async () => {
    if (await hasButton("Reorder the lineup")) return true;
    if (await hasButton("Manage")) await page("press", "Manage");
  });
  await page("press", "Reorder the lineup");
  await until("the dialog", () => hasButton("Suggest an order"));

  const took = await page("press", "Suggest an order");
  console.log(`The suggestion took ${Math.round(took)} ms.`);
  assert(took < 2000, "That's too long.");
  assert.deepEqual(await page("texts", ".order-row"), Array.from({ length: 60 }, (_, i) => `M${i + 1}`));
} finally {
  await Promise.all([server, browser].map((child) => child.kill() && once(child, "exit")));
}
