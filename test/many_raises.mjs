#!/usr/bin/env node
// Each raise lengthens its run's record. A thousand of them take this run from 0 to 1,000 Pa, and the
// next is refused.
import assert from "node:assert/strict";
import { asSent, withSite } from "./support/site.mjs";

// At this airflow, each change uses 1.0 Pa.
const drawing = { tag: "SA-02", fan: "AHU-1", duct: { section: { width: 600, height: 400 }, airflow: 460 } };
const proposal = { change: { section: { width: 600, height: 350 } } };
const allowanceAfter = (raises) => raises.toFixed(1);

await withSite(async ({ finn, dana }) => {
  const design = { ...drawing, serves: "Store room", allowance: allowanceAfter(0) };
  const id = await dana.call("runs/add", { design });
  const askAndRaise = async () => {
    const number = await finn.call("requesting/send", { run_id: id, seen: drawing, proposal });
    const confirmed = { from: allowanceAfter(number - 1), to: allowanceAfter(number) };
    await dana.call("raising/raise_and_approve", { ...asSent(number), confirmed });
  };

  for (let done = 0; done < 1_000; done++) await askAndRaise();
  await assert.rejects(askAndRaise, /1001\.0 Pa, which is above the limit/);

  const { budget, record } = await finn.call("runs/one", { id });
  assert.deepEqual([Number(budget.allowance), Number(budget.used), record.length], [1_000, 1_000, 1_001]);
});
