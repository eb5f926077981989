// Opens the built site in Chromium, for the scripts in test/.
import { spawn } from "node:child_process"
import { once } from "node:events"
import fs from "node:fs"
import http from "node:http"
import os from "node:os"
import path from "node:path"

export const folder = fs.mkdtempSync(path.join(os.tmpdir(), "largest-file-"))
export const requests = []
const server = http.createServer((request, response) => {
  requests.push(`${request.method} ${request.url}`)
  const name = request.url.split("?")[0].replace(/\/$/, "/index.html")
  const file = path.join(process.env.SITE, name)
  if (!fs.existsSync(file)) return response.writeHead(404).end()
  const type = { ".html": "text/html", ".css": "text/css" }[path.extname(name)] ?? "text/javascript"
  response.writeHead(200, { "content-type": type }).end(fs.readFileSync(file))
})
await once(server.listen(0, "127.0.0.1"), "listening")

const flags = ["--headless", "--remote-debugging-pipe", `--user-data-dir=${folder}/profile`]
if (process.getuid() === 0) flags.push("--no-sandbox")
const browser = spawn(process.env.CHROME_PATH ?? "chromium", flags, {
  stdio: ["ignore", "ignore", "ignore", "pipe", "pipe"],
})

const replies = new Map()
let unread = ""
let sessionId
browser.stdio[4].setEncoding("utf8").on("data", text => {
  const messages = (unread + text).split("\0")
  unread = messages.pop()
  for (const message of messages.map(JSON.parse)) replies.get(message.id)?.(message)
})

export async function send(method, params = {}) {
  const id = replies.size + 1
  browser.stdio[3].write(JSON.stringify({ id, method, params, sessionId }) + "\0")
  const { result, error } = await new Promise(resolve => replies.set(id, resolve))
  if (error || result.exceptionDetails) throw new Error(JSON.stringify(error ?? result))
  return result
}

export const evaluate = async expression =>
  (await send("Runtime.evaluate", { expression, awaitPromise: true })).result
export const sleep = ms => new Promise(resolve => setTimeout(resolve, ms))
export const frames = () => evaluate("new Promise(r => requestAnimationFrame(() => setTimeout(r)))")

export async function wait_for(text) {
  const shows = `!!document.querySelector("main")?.textContent.includes(${JSON.stringify(text)})`
  while (!(await evaluate(shows)).value) await sleep(50)
}

async function open_page() {
  const { targetId } = await send("Target.createTarget", { url: "about:blank" })
  await send("Browser.setDownloadBehavior", { behavior: "allow", downloadPath: folder })
  sessionId = (await send("Target.attachToTarget", { targetId, flatten: true })).sessionId
  await send("Performance.enable", { timeDomain: "threadTicks" })
  await send("Page.navigate", { url: `http://127.0.0.1:${server.address().port}/` })
  await wait_for("cards were misused")
  await sleep(1000)
}

// Runs a script's steps on the page, and then ends the script.
export async function run(steps) {
  let timer
  try {
    const timeout = new Promise((_, reject) => (timer = setTimeout(reject, 300_000, "Timed out.")))
    await Promise.race([open_page().then(steps), timeout])
  } catch (error) {
    console.error(error)
    process.exitCode = 1
  }

  clearTimeout(timer)
  sessionId = undefined
  await Promise.all([send("Browser.close"), once(browser, "exit")])
  fs.rmSync(folder, { recursive: true, force: true, maxRetries: 10 })
  process.exit()
}
