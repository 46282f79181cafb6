// Opens the built site in Chromium, for what a page test can't read or do.
import { spawn } from "node:child_process"
import { once } from "node:events"
import { mkdtemp, readFile, rm } from "node:fs/promises"
import { createServer } from "node:http"
import { tmpdir } from "node:os"
import { extname, join } from "node:path"

const types = {
  ".html": "text/html",
  ".css": "text/css",
  ".js": "text/javascript",
  ".svg": "image/svg+xml",
}

async function serve(folder) {
  const server = createServer(async (request, response) => {
    const path = new URL(request.url, "http://site").pathname.replace(/\/$/, "/index.html")
    const body = await readFile(join(folder, path)).catch(() => null)
    response.writeHead(body ? 200 : 404, { "content-type": types[extname(path)] ?? "text/plain" })
    response.end(body)
  })
  await once(server.listen(0, "127.0.0.1"), "listening")
  return server
}

// The DevTools protocol is JSON over a pair of pipes, with a zero byte after each message.
function connect(browser) {
  const waiting = new Map()
  let unread = "", lastId = 0
  browser.stdio[4].setEncoding("utf8").on("data", text => {
    const messages = (unread + text).split("\0")
    unread = messages.pop()
    for (const reply of messages.map(message => JSON.parse(message))) waiting.get(reply.id)?.(reply)
  })

  return (method, params, sessionId) => new Promise((resolve, reject) => {
    const id = ++lastId
    waiting.set(id, ({ error, result }) => error ? reject(Error(error.message)) : resolve(result))
    browser.once("exit", () => reject(Error("Chromium stopped")))
    browser.stdio[3].write(JSON.stringify({ id, method, params, sessionId }) + "\0")
  })
}

function launch(profile) {
  const { CHROME, CHROME_PATH, STET_NO_BROWSER_SANDBOX } = process.env
  const flags = ["--headless", "--remote-debugging-pipe", `--user-data-dir=${profile}`]
  if (STET_NO_BROWSER_SANDBOX) flags.push("--no-sandbox")
  const browser = spawn(CHROME ?? CHROME_PATH ?? "chromium", flags, {
    stdio: ["ignore", "ignore", "ignore", "pipe", "pipe"],
    timeout: 300_000,
    detached: true,
  }).setMaxListeners(0)
  const hasStopped = once(browser, "exit")
  return {
    call: connect(browser),
    async stop(signal) {
      // This signals its helpers too, one of which would otherwise live to write out its storage.
      if (browser.exitCode === null && browser.signalCode === null) process.kill(-browser.pid, signal)
      await hasStopped
    },
  }
}

async function openTab(call, origin) {
  const { targetId } = await call("Target.createTarget", { url: "about:blank" })
  const { sessionId } = await call("Target.attachToTarget", { targetId, flatten: true })
  const send = (method, params) => call(method, params, sessionId)
  const resize = (width, height) =>
    send("Emulation.setDeviceMetricsOverride", { width, height, deviceScaleFactor: 2, mobile: false })
  await resize(1280, 800)

  return {
    send,
    resize,
    visit: address => send("Page.navigate", { url: origin + address }),
    // Runs a function in the page, so it can use nothing but its arguments.
    async run(code, ...args) {
      const { result, exceptionDetails } = await send("Runtime.evaluate", {
        expression: `(${code})(...${JSON.stringify(args)})`,
        awaitPromise: true,
        returnByValue: true,
      })
      if (exceptionDetails) throw Error(exceptionDetails.exception.description)
      return result.value
    },
    // A PNG, in base 64.
    async screenshot() {
      return (await send("Page.captureScreenshot")).data
    },
  }
}

// The browser has a new profile.
export async function withBrowser(useBrowser) {
  const server = await serve(process.env.SITE)
  const profile = await mkdtemp(join(tmpdir(), "spirals-"))
  let browser = launch(profile)

  try {
    await useBrowser({
      async open(address) {
        const tab = await openTab(browser.call, `http://127.0.0.1:${server.address().port}`)
        await tab.visit(address)
        return tab
      },
      async killAndRestart() {
        await browser.stop("SIGKILL")
        browser = launch(profile)
      },
    })
  } finally {
    await browser.stop("SIGTERM")
    server.close()
    await rm(profile, { recursive: true, force: true, maxRetries: 10 })
  }
}
