// A mail relay on the port after the server's, which can be slow to greet one connection.
import { once } from "node:events";
import { createServer } from "node:net";
import { createInterface } from "node:readline";
import { setTimeout as sleep } from "node:timers/promises";

// `onMail` is given each mail as the relay takes it.
export async function startRelay(onMail) {
  const port = Number(process.env.PORT) + 1;
  let nextDelay = 0;
  const server = createServer(async (socket) => {
    const delay = nextDelay;
    nextDelay = 0;
    socket.on("error", () => {});
    await sleep(delay);
    converse(socket, onMail);
  });

  await once(server.listen(port, "127.0.0.1").unref(), "listening");
  return { address: `127.0.0.1:${port}`, delayNextGreeting: (ms) => (nextDelay = ms) };
}

function converse(socket, onMail) {
  let text = null;
  socket.write("220 relay\r\n");
  createInterface({ input: socket, crlfDelay: Infinity }).on("line", (line) => {
    if (text === null) {
      if (line === "QUIT") return socket.end("221 bye\r\n");
      if (line === "DATA") text = "";
      socket.write(line === "DATA" ? "354 go on\r\n" : "250 ok\r\n");
    } else if (line === ".") {
      const header = (name) => text.match(new RegExp(`^${name}: (.*)`, "im"))[1];
      onMail({ to: header("to"), subject: header("subject"), text: text.replaceAll("=\n", "") });
      text = null;
      socket.end("250 taken\r\n");
    } else {
      text += `${line}\n`;
    }
  }).on("error", () => {});
}
