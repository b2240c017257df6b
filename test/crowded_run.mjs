#!/usr/bin/env node
// One fitter can send thousands of requests in seconds. An open screen asks again every two seconds,
// so it has to be answered in less than that.
import assert from "node:assert/strict";
import { withSite } from "./support/site.mjs";

await withSite(async ({ dana, ask }) => {
  for (let sent = 0; sent < 5_000; sent += 20) await Promise.all(Array.from({ length: 20 }, ask));

  const start = performance.now();
  await dana.call("requests/board");
  const took = Math.round(performance.now() - start);
  assert(took < 2_000, `requests/board took ${took} ms`);
});
