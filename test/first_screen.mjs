#!/usr/bin/env node
// The built server draws each visit's first screen. If the signal goes before the page's script has
// come, that's what a fitter is left with, for as long as he looks. So it mustn't tell him to build.
import assert from "node:assert/strict";
import { asSent, withSite } from "./support/site.mjs";

await withSite(async ({ finn, dana, ask }) => {
  await dana.call("signing/approve", asSent(await ask()));
  for (const path of ["/", "/requests/1"]) {
    const page = await finn.open(path);
    assert(page.includes("Signed by dana."), `the server didn't draw ${path}`);
    assert(!page.includes("OK to build"), `${path} says "OK to build" with no script to take it back`);
  }
});
