#!/usr/bin/env node
// Prints notices from Chromium on Letter and A4, and checks that each takes just one sheet, even
// with the longest names and notes. A scene can't split a page into sheets.
import assert from "node:assert/strict";
import { setTimeout as sleep } from "node:timers/promises";
import { withTab } from "./support/chromium.mjs";
import { call, cookie, daysAgo, withServer } from "./support/server.mjs";

const papers = {
  Letter: { paperWidth: 8.5, paperHeight: 11 },
  A4: { paperWidth: 8.27, paperHeight: 11.69 },
};
const longestNotes = ["W".repeat(500), "a\n".repeat(250), `${"W".repeat(24)} `.repeat(20)];
const rooms = ["kitchen", "bathroom", "bedroom", "living_room", "hallway"];
const day = daysAgo(-3).slice(0, 10);

async function openNotices(send, count) {
  await send("Page.navigate", { url: `${process.env.URL}/notices/${day}` });
  const expression = `document.querySelectorAll(".notice").length`;
  for (let tries = 0; tries < 300; tries++) {
    if ((await send("Runtime.evaluate", { expression })).result.value === count) return;
    await sleep(100);
  }
  assert.fail(`the page didn't show ${count} notices`);
}

async function checkSheets(send, count) {
  await openNotices(send, count);
  for (const [name, size] of Object.entries(papers)) {
    const pdf = atob((await send("Page.printToPDF", size)).data);
    assert.equal(pdf.match(/\/Type \/Page\b/g).length, count, `sheets of ${name}`);
  }
}

await withServer(() => withTab(async (send) => {
  const [name, value] = cookie.split("=");
  await send("Network.setCookie", { name, value, url: process.env.URL, secure: name.startsWith("__") });

  for (const position of [1, 2, 3]) {
    await call("apartments/add", { details: { name: "W".repeat(11) + position, place: { floor: 1, position } } });
  }

  const ids = (await call("apartments/list")).map((it) => it.id);
  await call("reports/add", { apartment_id: ids[1], finding: "cockroaches", rooms });
  await call("bookings/book", { seen: ids.map((apartment_id) => ({ apartment_id })), day });
  await checkSheets(send, 3);

  const saved = await call("building/settings");
  await call("building/update", { change: { was: saved, now: { ...saved, name: "W".repeat(80) } } });
  for (const note of longestNotes) {
    for (const apartment_id of ids) await call("failed_tries/record", { apartment_id, reason: "not_prepared", note });
    await checkSheets(send, 3);
  }
}));
