// Serves a built site on the loopback address, and opens it in Chromium, which runs in real time.
import { spawn } from "node:child_process"
import { once } from "node:events"
import { mkdtemp, readFile, rm } from "node:fs/promises"
import { createServer } from "node:http"
import { tmpdir } from "node:os"
import { join } from "node:path"
import { setTimeout as sleep } from "node:timers/promises"

export async function withPage(site, use) {
  const server = await serve(site)
  const profile = await mkdtemp(join(tmpdir(), "kudzu-"))
  const flags = ["--headless", "--remote-debugging-pipe", `--user-data-dir=${profile}`]

  // Chromium's own sandbox isn't available to root, as in a container.
  if (process.getuid?.() === 0) flags.push("--no-sandbox")
  const chromium = spawn(process.env.CHROME_PATH ?? "chromium", flags, {
    stdio: ["ignore", "ignore", "ignore", "pipe", "pipe"],
    timeout: 300_000,
  })

  const call = connect(chromium)
  try {
    const { targetId } = await call("Target.createTarget", { url: "about:blank" })
    const { sessionId } = await call("Target.attachToTarget", { targetId, flatten: true })
    const send = (method, params) => call(method, params, sessionId)
    const evaluate = async expression => {
      const { result, exceptionDetails } =
        await send("Runtime.evaluate", { expression, returnByValue: true, awaitPromise: true })
      if (exceptionDetails) throw new Error(result.description)
      return result.value
    }

    const waitFor = async condition => {
      const deadline = Date.now() + 60_000
      while (!await evaluate(condition)) {
        if (Date.now() > deadline) throw new Error(`gave up waiting for ${condition}`)
        await sleep(50)
      }
    }

    return await use({ send, evaluate, waitFor, url: `http://127.0.0.1:${server.address().port}/` })
  } finally {
    server.close()
    call("Browser.close")
    await once(chromium, "exit")
    await rm(profile, { recursive: true, maxRetries: 5 })
  }
}

async function serve(site) {
  const server = createServer(async (request, response) => {
    const path = new URL(request.url, "http://localhost").pathname
    const isScript = path.endsWith(".js")
    response.setHeader("content-type", isScript ? "text/javascript" : "text/html")
    response.end(await readFile(join(site, isScript ? path : "index.html")))
  })

  await once(server.listen(0, "127.0.0.1").unref(), "listening")
  return server
}

// The DevTools protocol over a pipe is JSON, with a zero byte after each message.
function connect(chromium) {
  const waiting = []
  let unread = ""
  chromium.stdio[4].setEncoding("utf8").on("data", chunk => {
    const messages = (unread + chunk).split("\0")
    unread = messages.pop()
    for (const { id, result } of messages.map(text => JSON.parse(text))) waiting[id - 1]?.(result)
  })

  return (method, params, sessionId) => new Promise(resolve => {
    const id = waiting.push(resolve)
    chromium.stdio[3].write(JSON.stringify({ id, method, params, sessionId }) + "\0")
  })
}
