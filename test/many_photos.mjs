#!/usr/bin/env node
// With no proxy, a browser has six connections to the server. On a slow signal, photos mustn't take
// them from Approve or the banner.
import assert from "node:assert/strict";
import { randomBytes } from "node:crypto";
import { writeFileSync } from "node:fs";
import { resolve } from "node:path";
import { setTimeout as sleep } from "node:timers/promises";
import { crc32, deflateSync } from "node:zlib";
import { skipWithoutChromium, withTab } from "./support/chromium.mjs";
import { until, withSite } from "./support/site.mjs";

const photoCount = 12;
const photoWidth = 2_000;
const slowSignal = 1_000_000;

// The banner changes after 10 seconds of silence. Pass a number of seconds to watch it for longer.
const watchFor = Number(process.argv[2] ?? 13) * 1_000;

// Writes a PNG of 4 MB of gray noise, and returns its path.
function writePhoto(index) {
  const word = (n) => Buffer.from(n.toString(16).padStart(8, "0"), "hex");
  const chunk = (name, body) => {
    const named = Buffer.concat([Buffer.from(name), body]);
    return [word(body.length), named, word(crc32(named))];
  };

  const rows = Array.from({ length: photoWidth }, () => randomBytes(1 + photoWidth).fill(0, 0, 1));
  const path = resolve(`beam-${index}.png`);
  writeFileSync(path, Buffer.concat([
    Buffer.from("89504e470d0a1a0a", "hex"),
    ...chunk("IHDR", Buffer.concat([word(photoWidth), word(photoWidth), Buffer.from([8, 0, 0, 0, 0])])),
    ...chunk("IDAT", deflateSync(Buffer.concat(rows), { level: 0 })),
    ...chunk("IEND", Buffer.alloc(0)),
  ]));

  return path;
}

// The server draws the first screen, so this gives the script time to take it over.
async function open(tab) {
  await tab.visit("/requests/1");
  await until(() => tab.shows("History"));
  await sleep(2_000);
}

async function browseSlowly(tab) {
  await tab.limitTo(slowSignal);
  await open(tab);
  await tab.scrollThrough();

  // A browser goes on loading a picture that has left the page, unless it's stopped.
  for (let index = 0; index < photoCount; index++) {
    await tab.press("Enlarge: Photo by finn", index);
    await sleep(200);
    await tab.press("Close");
    await sleep(100);
  }
}

skipWithoutChromium();
await withSite(async ({ finn, dana, ask }) => {
  const number = await ask();
  await withTab(finn, async (tab) => {
    await open(tab);
    await tab.chooseFiles(Array.from({ length: photoCount }, (_, index) => writePhoto(index)));
    await until(async () => (await finn.call("timeline/list", { number })).length === 1 + photoCount);
  });

  await withTab(dana, async (tab) => {
    await browseSlowly(tab);
    const pressedAt = performance.now();
    await tab.press("Approve");
    await until(() => tab.shows("Signed by dana."));
    assert(performance.now() - pressedAt < 5_000, "Approve took over 5 seconds");
  });

  await withTab(finn, async (tab) => {
    await browseSlowly(tab);
    await until(() => tab.shows("OK to build"));
    for (const end = performance.now() + watchFor; performance.now() < end; await sleep(200)) {
      assert(await tab.shows("OK to build"), "the banner lost its signal");
    }

    await tab.limitTo(1_000 * slowSignal);
    await tab.press("Enlarge: Photo by finn", photoCount - 1);
    await until(async () => (await tab.read(`document.querySelector("dialog img")?.naturalWidth`)) === photoWidth);
  });
});
