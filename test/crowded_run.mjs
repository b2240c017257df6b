#!/usr/bin/env node
// One fitter can send thousands of requests and remarks in seconds. An open screen may ask again
// every two seconds, so each query that reads those has to be answered in less than that.
import assert from "node:assert/strict";
import { asSent, withSite } from "./support/site.mjs";

async function repeat(times, step) {
  for (let done = 0; done < times; done += 20) await Promise.all(Array.from({ length: 20 }, step));
}

await withSite(async ({ admin, finn, dana, runId, ask, sendAsBuilt }) => {
  await repeat(20, async () => dana.call("signing/approve", asSent(await ask())));
  await repeat(1_000, async () => admin.call("requesting/withdraw", asSent(await ask())));
  await repeat(5_000, ask);
  await repeat(2_000, sendAsBuilt);
  await repeat(2_000, () => finn.call("timeline/remark", { number: 1, text: "é".repeat(500) }));

  const queries = [
    ["requests/dated", { number: 1 }],
    ["timeline/list", { number: 1 }],
    ["runs/list", {}],
    ["runs/one", { id: runId }],
    ["register/all", {}],
    ["register/on_run", { run_id: runId }],
    ["requests/board", {}],
  ];

  for (const [path, args] of queries) {
    for (const person of [finn, dana]) {
      const start = performance.now();
      await person.call(path, args);
      const took = Math.round(performance.now() - start);
      assert(took < 2_000, `${path} took ${took} ms`);
    }
  }
});
