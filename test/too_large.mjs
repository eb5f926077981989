#!/usr/bin/env node
// Chooses files that are too large, which no page test could hold. Each has to be refused by name
// and with its reason, and leave her case as it was.
import assert from "node:assert/strict"
import { evaluate, run, sleep, wait_for } from "./support/page.mjs"

const heading = "Card,Time,Merchant,Region,Terminal,Amount,Fraud\n"
const row = "C2,2025-03-13 10:00,Deli 9,West,Counter,12.00,No\n"
const most_bytes = 500 * 1024 * 1024
const too_much = "The browser couldn’t finish reading it. It may be too large."
const too_many_bytes = "It’s larger than 500 MB (524,288,000 bytes), which is the most that the page takes."

function make_towns() {
  let text = heading
  for (const [town, misused] of [["East", 130], ["West", 30]]) {
    for (let i = 0; i < 1000; i++) {
      text += `${town[0]}${i},2025-02-04,${town} Mart,${town},Counter,10,No\n`
      if (i < misused) text += `${town[0]}${i},2025-03-20,Gift Hub,Online,Web,10,Yes\n`
    }
  }

  return text
}

// This runs in the page. The file repeats one piece, so making it takes no memory or disk.
function choose_in_page(name, start, repeated, size) {
  const piece = new Blob([repeated.repeat(Math.ceil(1e6 / repeated.length))])
  const whole = new Blob([start, ...Array(Math.ceil(size / piece.size)).fill(piece)])
  const chosen = new DataTransfer()
  chosen.items.add(new File([whole.slice(0, size)], name))
  const input = document.querySelector("input[type=file]")
  input.files = chosen.files
  input.dispatchEvent(new Event("change", { bubbles: true }))
}

const choose = (...args) => evaluate(`(${choose_in_page})(...${JSON.stringify(args)})`)

const text_of = async selector =>
  (await evaluate(`[...document.querySelectorAll("${selector}")].map(it => it.textContent).join()`)).value

const her_case = async () => [
  await text_of(".masthead, .story, .finding, .leads"),
  (await evaluate("location.href + JSON.stringify(localStorage)")).value,
]

async function expect_refusal(reason, name, ...contents) {
  const before = await her_case()
  await choose(name, ...contents)
  do await sleep(200)
  while (await text_of(".opening p"))
  assert.ok(!(await text_of("body")).includes("Something went wrong"), `${name} caused a panic.`)
  assert.equal(await text_of(".refusal p"), `${name} wasn’t opened. ${reason}`)
  assert.deepEqual(await her_case(), before)
}

await run(async () => {
  const towns = make_towns()
  await choose("towns.csv", towns, "\n", towns.length)
  await wait_for("2,160 rows used")
  await evaluate(`document.querySelector("#accept").click()`)
  await wait_for("870 more at risk")

  await expect_refusal(too_many_bytes, "quarter.csv", heading, row, heading.length + 11e6 * row.length)

  // The limit is exact, and holds past each size at which a browser's text or bytes run out.
  for (const size of [most_bytes + 1, 2 ** 29, 2 ** 30, 2 ** 31, 2 ** 32, 2 ** 33]) {
    await expect_refusal(too_many_bytes, `${size}.csv`, heading, row, size)
  }

  await expect_refusal("It has 1 bad row.", "one-cell.csv", heading, "x", most_bytes)

  // A smaller file can still be too much. This one has more cells in a row than a list can hold.
  await expect_refusal(too_much, "commas.csv", heading, ",", 150e6)
})
