// Starts the built server with a fitter, a designer and one run, for the scripts in test/.
import assert from "node:assert/strict";
import { spawn } from "node:child_process";
import { randomUUID } from "node:crypto";
import { once } from "node:events";
import { setTimeout as sleep } from "node:timers/promises";
import { startRelay } from "./relay.mjs";

const { PROGRAM, URL: origin } = process.env;
const password = "a-password";
const duct = { section: { width: 600, height: 400 }, airflow: 1200 };
const drawing = { tag: "SA-01", fan: "AHU-1", duct };
const design = { ...drawing, serves: "Open office", allowance: "1000.0" };

// This needs only the designer's signature.
const proposal = { change: { section: { width: 600, height: 350 } } };

export async function withSite(scene) {
  const mails = [];
  const relay = await startRelay((mail) => mails.push(mail));
  const settings = {
    ADMIN_EMAIL: "admin@example.com",
    ADMIN_PASSWORD: password,
    SMTP: relay.address,
    MAIL_FROM: "app@example.com",
    SITE_URL: origin,
  };

  const server = spawn(PROGRAM, { env: { ...process.env, ...settings }, stdio: "ignore", timeout: 300_000 });
  const exit = once(server, "exit");

  try {
    await until(() => fetch(`${origin}/healthz`).catch(() => null));
    const admin = await signIn("admin");
    const invite = async (name, role) => {
      await admin.call("people/invite", { name, email: `${name}@example.com`, role });
      const [, code] = await until(() => mails.find((mail) => mail.to.includes(name))?.text.match(/reset#([\w.-]+)[^\w.-]/));
      await post("reset/set_password", { code, password });
      return signIn(name);
    };

    const [finn, dana] = [await invite("finn", "fitter"), await invite("dana", "designer")];
    const runId = await dana.call("runs/add", { design });
    const request = { run_id: runId, seen: drawing, proposal };
    const ask = () => finn.call("requesting/send", request);
    const sendAsBuilt = () => finn.call("reporting/send_as_built", request);
    await scene({ admin, finn, dana, runId, ask, sendAsBuilt, relay, mails });
  } finally {
    server.kill();
    await exit;
  }
}

// The arguments for a decision on a request that has just been sent.
export const asSent = (number) => ({ seen: { number, revision: 1, stage: "with_designer" } });

async function signIn(name) {
  const reply = await post("account/sign_in", { email: `${name}@example.com`, password });
  const cookie = reply.headers.getSetCookie().map((line) => line.split(";")[0]).join("; ");
  return {
    cookie,
    call: async (path, args = {}) => (await post(path, args, cookie)).json(),
    open: async (path) => (await fetch(origin + path, { headers: { cookie, accept: "text/html" } })).text(),
  };
}

async function post(path, args, cookie = "") {
  const reply = await fetch(`${origin}/_calls/${path}`, {
    method: "POST",
    headers: { origin, cookie, "content-type": "application/json", "idempotency-key": randomUUID() },
    body: JSON.stringify(args),
  });

  if (!reply.ok) assert.fail(`${path} got ${reply.status}: ${await reply.text()}`);
  return reply;
}

export async function until(attempt) {
  for (let tries = 0; tries < 300; tries++) {
    const result = await attempt();
    if (result) return result;
    await sleep(100);
  }

  assert.fail(`this took over 30 seconds: ${attempt}`);
}
