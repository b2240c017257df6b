// Opens a signed-in person's page in Chromium, for what a scene's tab can't show: a browser's six
// connections to a server, and a slow signal.
import { spawn, spawnSync } from "node:child_process";
import { once } from "node:events";
import { writeFileSync } from "node:fs";
import { setTimeout as sleep } from "node:timers/promises";

const { CHROME_PATH: chromium = "chromium", SKIP_FILE, URL: origin } = process.env;

export function skipWithoutChromium() {
  if (spawnSync(chromium, ["--version"]).status === 0) return;
  writeFileSync(SKIP_FILE, "Chromium isn't on the PATH, or at CHROME_PATH");
  process.exit(0);
}

// It only opens this project's own page, and Chromium's sandbox doesn't start for root.
export async function withTab(person, scene) {
  const flags = ["--headless", "--no-sandbox", "--remote-debugging-pipe", `--user-data-dir=${crypto.randomUUID()}`];
  const browser = spawn(chromium, flags, { stdio: ["ignore", "ignore", "ignore", "pipe", "pipe"], timeout: 240_000 });
  const exit = once(browser, "exit");
  const command = connect(browser.stdio[3], browser.stdio[4]);

  try {
    const { targetId } = await command("Target.createTarget", { url: "about:blank" });
    const { sessionId } = await command("Target.attachToTarget", { targetId, flatten: true });
    const send = (method, params) => command(method, params, sessionId);
    const evaluate = async (expression) => (await send("Runtime.evaluate", { expression })).result;
    const read = async (expression) => (await evaluate(expression)).value;
    await send("Network.enable");
    for (const [, name, value] of person.cookie.matchAll(/([^ ;=]+)=([^;]*)/g)) {
      await send("Network.setCookie", { name, value, url: origin });
    }

    await scene({
      read,
      shows: (text) => read(`document.body?.innerText.includes(${JSON.stringify(text)})`),
      visit: (path) => send("Page.navigate", { url: origin + path }),
      limitTo: (bitsASecond) => send("Network.emulateNetworkConditions", {
        offline: false,
        latency: 0,
        downloadThroughput: bitsASecond / 8,
        uploadThroughput: bitsASecond / 8,
      }),
      chooseFiles: async (files) => {
        const { objectId } = await evaluate(`document.querySelector("input[type=file]")`);
        await send("DOM.setFileInputFiles", { objectId, files });
      },
      scrollThrough: async () => {
        while (await read("scrollBy(0, 300), scrollY + innerHeight < document.body.scrollHeight - 1")) await sleep(100);
      },
      press: async (label, index = 0) => {
        const isNamed = `(it) => (it.ariaLabel ?? it.innerText).trim() === ${JSON.stringify(label)}`;
        await read(`[...document.querySelectorAll("button")].filter(${isNamed})[${index}].click()`);
      },
    });
  } finally {
    await command("Browser.close");
    await exit;
  }
}

// The protocol's messages are JSON, and each ends with a zero byte.
function connect(input, output) {
  const waiting = [];
  let rest = "";
  output.setEncoding("utf8").on("data", (text) => {
    const messages = (rest + text).split("\0");
    rest = messages.pop();
    for (const message of messages.map((json) => JSON.parse(json))) waiting[message.id]?.(message);
  });

  return async (method, params = {}, sessionId) => {
    const { error, result } = await new Promise((resolve) => {
      input.write(`${JSON.stringify({ id: waiting.push(resolve) - 1, method, params, sessionId })}\0`);
    });

    if (error ?? result.exceptionDetails) throw new Error(`${method}: ${JSON.stringify(error ?? result)}`);
    return result;
  };
}
