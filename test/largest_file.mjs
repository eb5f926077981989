#!/usr/bin/env node
// Opens the largest file that the page takes in the built site, works it, and times each step.
// A step's time is the page's processor time, so that a busy machine doesn't fail it.
import { spawn } from "node:child_process"
import { once } from "node:events"
import fs from "node:fs"
import http from "node:http"
import os from "node:os"
import path from "node:path"

const seconds_to_open = 10
const seconds_for_a_click = 1.5
const terminals = ["Counter", "Kiosk", "Fuel pump", "ATM", "Web"]

// There are 200,000 rows at 500 merchants in 30 regions, and the first 2,000 cards are misused.
// Twenty merchants each leak 100 of them, in the first week, unless there's to be no leak.
function make_file(card_count, { has_bare_dates = false, has_leaks = true }) {
  let seed = 1
  const below = n => (seed = (seed * 48271) % 2147483647) % n
  const lines = ["Card,Time,Merchant,Region,Terminal,Amount,Fraud"]
  function add(card, day, shop, fraud) {
    const time = new Date(Date.UTC(2025, 0, 6 + day, 0, below(1440))).toISOString()
    const when = time.slice(0, has_bare_dates && below(2) ? 10 : 16).replace("T", " ")
    const cells = [4e15 + card * 7919, when, `"Café ${shop}, Inc."`]
    lines.push([...cells, `Region ${shop % 30}`, terminals[below(5)], "12.50", fraud].join())
  }

  for (let card = 0; card < 2000; card++) {
    if (has_leaks) add(card, below(7), card % 20, "No")
    else add(card, below(70), below(500), "No")
    add(card, 70 + below(21), 499, "Yes")
  }

  for (let i = 0; i < 196_000; i++) add((i + 2000) % card_count, below(91), below(500), "No")
  return lines.join("\n")
}

const folder = fs.mkdtempSync(path.join(os.tmpdir(), "largest-file-"))
const requests = []
const server = http.createServer((request, response) => {
  requests.push(`${request.method} ${request.url}`)
  const name = request.url.split("?")[0].replace(/\/$/, "/index.html")
  const file = path.join(process.env.SITE, name)
  if (!fs.existsSync(file)) return response.writeHead(404).end()
  const type = { ".html": "text/html", ".css": "text/css" }[path.extname(name)] ?? "text/javascript"
  response.writeHead(200, { "content-type": type }).end(fs.readFileSync(file))
})
await once(server.listen(0, "127.0.0.1"), "listening")

const flags = ["--headless", "--remote-debugging-pipe", `--user-data-dir=${folder}/profile`]
if (process.getuid() === 0) flags.push("--no-sandbox")
const browser = spawn(process.env.CHROME_PATH ?? "chromium", flags, {
  stdio: ["ignore", "ignore", "ignore", "pipe", "pipe"],
})

const replies = new Map()
let unread = ""
let sessionId
browser.stdio[4].setEncoding("utf8").on("data", text => {
  const messages = (unread + text).split("\0")
  unread = messages.pop()
  for (const message of messages.map(JSON.parse)) replies.get(message.id)?.(message)
})

async function send(method, params = {}) {
  const id = replies.size + 1
  browser.stdio[3].write(JSON.stringify({ id, method, params, sessionId }) + "\0")
  const { result, error } = await new Promise(resolve => replies.set(id, resolve))
  if (error || result.exceptionDetails) throw new Error(JSON.stringify(error ?? result))
  return result
}

const evaluate = async expression =>
  (await send("Runtime.evaluate", { expression, awaitPromise: true })).result
const sleep = ms => new Promise(resolve => setTimeout(resolve, ms))
const frames = () => evaluate("new Promise(r => requestAnimationFrame(() => setTimeout(r)))")

async function wait_for(text) {
  const shows = `!!document.querySelector("main")?.textContent.includes(${JSON.stringify(text)})`
  while (!(await evaluate(shows)).value) await sleep(50)
}

async function timed(name, limit, step) {
  const busy = async () =>
    (await send("Performance.getMetrics")).metrics.find(it => it.name === "TaskDuration").value
  const before = await busy()
  await step()
  await frames()
  const seconds = (await busy()) - before
  console.log(`${seconds.toFixed(2)} s  ${name}${seconds > limit ? ", which is too slow" : ""}`)
  if (seconds > limit) process.exitCode = 1
}

function click(selector, text = "") {
  const all = `[...document.querySelectorAll(${JSON.stringify(selector)})]`
  const target = `${all}.find(it => it.textContent.includes(${JSON.stringify(text)}))`
  return timed(`${selector} ${text}`, seconds_for_a_click, () => evaluate(`${target}.click()`))
}

async function work(card_count, options = {}) {
  const file = path.join(folder, `${card_count}.csv`)
  fs.writeFileSync(file, make_file(card_count, options))
  await evaluate(`window.showed_notice = false
    ;(function watch() {
      showed_notice = !!document.querySelector(".opening .spinner")
      if (!showed_notice) requestAnimationFrame(watch)
    })()`)
  await timed(`Open ${card_count} cards`, seconds_to_open, async () => {
    const { objectId } = await evaluate(`document.querySelector("input[type=file]")`)
    await send("DOM.setFileInputFiles", { objectId, files: [file] })
    await wait_for(`${(card_count - 2000).toLocaleString("en")} unaffected card`)
  })

  if (!(await evaluate("showed_notice")).value) throw new Error("No frame showed it working.")
  await wait_for("200,000 rows used and 0 left out")
  await click(".leads tbody tr:nth-child(2) .merchant")
  await click(".windows label:nth-of-type(9) input")
  await click(".filters button", "Kiosk")
  await click(".filters button", "All types")
  await click(".tile")
  await click(".statement button", "Close")
  await click(".leads .merchant")
  for (let i = 0; i < 5; i++) {
    if (i === 3) await click(".filters button", "Kiosk")
    await click("#accept")
    await sleep(650)
  }

  await click(".actions button", "Download cards")
  await click(".finding button", "Reopen")
  await click(".toast button", "Undo")
  const findings = (await evaluate(`document.querySelectorAll(".finding").length`)).value
  if (findings !== 5) throw new Error(`There are ${findings} findings, and not 5.`)
}

async function main() {
  const { targetId } = await send("Target.createTarget", { url: "about:blank" })
  await send("Browser.setDownloadBehavior", { behavior: "allow", downloadPath: folder })
  sessionId = (await send("Target.attachToTarget", { targetId, flatten: true })).sessionId
  await send("Performance.enable", { timeDomain: "threadTicks" })
  await send("Page.navigate", { url: `http://127.0.0.1:${server.address().port}/` })
  await wait_for("cards were misused")
  await sleep(1000)

  // The rows are on as few cards as can be, on a likely number, and on as many as can be.
  const earlier = requests.length
  for (const card_count of [2001, 20_000, 198_000]) await work(card_count)

  // Half of these rows have only a date.
  await work(10_000, { has_bare_dates: true })

  // With nothing Strong, every window has to be labeled, both under a filter and without it.
  await work(5000, { has_leaks: false })
  await wait_for("Nothing in this list stands out from luck.")
  const sent = requests.slice(earlier).filter(request => request !== "GET /favicon.ico")
  if (sent.length > 0) throw new Error(`The page sent ${sent}.`)
}

let timer
try {
  const timeout = new Promise((_, reject) => (timer = setTimeout(reject, 300_000, "Timed out.")))
  await Promise.race([main(), timeout])
} catch (error) {
  console.error(error)
  process.exitCode = 1
}

clearTimeout(timer)
sessionId = undefined
await Promise.all([send("Browser.close"), once(browser, "exit")])
fs.rmSync(folder, { recursive: true, force: true, maxRetries: 10 })
process.exit()
