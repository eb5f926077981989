#!/usr/bin/env node
// Opens the largest file that the page takes in the built site, works it, and times each step.
// A step's time is the page's processor time, so that a busy machine doesn't fail it.
import fs from "node:fs"
import path from "node:path"
import { evaluate, folder, frames, requests, run, send, sleep, wait_for } from "./support/page.mjs"

const seconds_to_open = 10
const seconds_for_a_click = 1.5
const terminals = ["Counter", "Kiosk", "Fuel pump", "ATM", "Web"]

// There are 200,000 rows at 500 merchants in 30 regions, and the first 2,000 cards are misused.
// Twenty merchants each leak 100 of them, in the first week, unless there's to be no leak.
function make_file(card_count, { has_bare_dates = false, has_leaks = true }) {
  let seed = 1
  const below = n => (seed = (seed * 48271) % 2147483647) % n
  const lines = ["Card,Time,Merchant,Region,Terminal,Amount,Fraud"]
  function add(card, day, shop, fraud) {
    const time = new Date(Date.UTC(2025, 0, 6 + day, 0, below(1440))).toISOString()
    const when = time.slice(0, has_bare_dates && below(2) ? 10 : 16).replace("T", " ")
    const cells = [4e15 + card * 7919, when, `"Café ${shop}, Inc."`]
    lines.push([...cells, `Region ${shop % 30}`, terminals[below(5)], "12.50", fraud].join())
  }

  for (let card = 0; card < 2000; card++) {
    if (has_leaks) add(card, below(7), card % 20, "No")
    else add(card, below(70), below(500), "No")
    add(card, 70 + below(21), 499, "Yes")
  }

  for (let i = 0; i < 196_000; i++) add((i + 2000) % card_count, below(91), below(500), "No")
  return lines.join("\n")
}

async function timed(name, limit, step) {
  const busy = async () =>
    (await send("Performance.getMetrics")).metrics.find(it => it.name === "TaskDuration").value
  const before = await busy()
  await step()
  await frames()
  const seconds = (await busy()) - before
  console.log(`${seconds.toFixed(2)} s  ${name}${seconds > limit ? ", which is too slow" : ""}`)
  if (seconds > limit) process.exitCode = 1
}

function click(selector, text = "") {
  const all = `[...document.querySelectorAll(${JSON.stringify(selector)})]`
  const target = `${all}.find(it => it.textContent.includes(${JSON.stringify(text)}))`
  return timed(`${selector} ${text}`, seconds_for_a_click, () => evaluate(`${target}.click()`))
}

async function work(card_count, options = {}) {
  const file = path.join(folder, `${card_count}.csv`)
  fs.writeFileSync(file, make_file(card_count, options))
  await evaluate(`window.showed_notice = false
    ;(function watch() {
      showed_notice = !!document.querySelector(".opening .spinner")
      if (!showed_notice) requestAnimationFrame(watch)
    })()`)
  await timed(`Open ${card_count} cards`, seconds_to_open, async () => {
    const { objectId } = await evaluate(`document.querySelector("input[type=file]")`)
    await send("DOM.setFileInputFiles", { objectId, files: [file] })
    await wait_for(`${(card_count - 2000).toLocaleString("en")} unaffected card`)
  })

  if (!(await evaluate("showed_notice")).value) throw new Error("No frame showed it working.")
  await wait_for("200,000 rows used and 0 left out")
  await click(".leads tbody tr:nth-child(2) .merchant")
  await click(".windows label:nth-of-type(9) input")
  await click(".filters button", "Kiosk")
  await click(".filters button", "All types")
  await click(".tile")
  await click(".statement button", "Close")
  await click(".leads .merchant")
  for (let i = 0; i < 5; i++) {
    if (i === 3) await click(".filters button", "Kiosk")
    await click("#accept")
    await sleep(650)
  }

  await click(".actions button", "Download cards")
  await click(".finding button", "Reopen")
  await click(".toast button", "Undo")
  const findings = (await evaluate(`document.querySelectorAll(".finding").length`)).value
  if (findings !== 5) throw new Error(`There are ${findings} findings, and not 5.`)
}

await run(async () => {
  // The rows are on as few cards as can be, on a likely number, and on as many as can be.
  const earlier = requests.length
  for (const card_count of [2001, 20_000, 198_000]) await work(card_count)

  // Half of these rows have only a date.
  await work(10_000, { has_bare_dates: true })

  // With nothing Strong, every window has to be labeled, both under a filter and without it.
  await work(5000, { has_leaks: false })
  await wait_for("Nothing in this list stands out from luck.")
  const sent = requests.slice(earlier).filter(request => request !== "GET /favicon.ico")
  if (sent.length > 0) throw new Error(`The page sent ${sent}.`)
})
