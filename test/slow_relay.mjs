#!/usr/bin/env node
// A relay that's slow to greet one connection mustn't leave a fitter with "was approved" as his
// newest mail about a withdrawn change, or hold up the designer's.
import assert from "node:assert/strict";
import { setTimeout as sleep } from "node:timers/promises";
import { asSent, until, withSite } from "./support/site.mjs";

await withSite(async ({ admin, dana, ask, relay, mails }) => {
  const subjects = (name) => mails.filter((mail) => mail.to.includes(name)).map((mail) => mail.subject);
  const number = await ask();
  await until(() => subjects("dana").includes("Duct request 1 is waiting for you"));
  mails.length = 0;

  relay.delayNextGreeting(12_000);
  await dana.call("signing/approve", asSent(number));
  await sleep(5_000);
  await admin.call("requesting/withdraw", { seen: { number, revision: 1, stage: "approved" } });
  await ask();
  await until(() => subjects("dana").includes("Duct request 2 is waiting for you"));
  assert(!subjects("finn").includes("Duct request 1 was approved"), "Dana's mail waited for Finn's");

  await until(() => subjects("finn").length === 2);
  assert.deepEqual(subjects("finn"), ["Duct request 1 was approved", "Duct request 1 was withdrawn"]);
});
