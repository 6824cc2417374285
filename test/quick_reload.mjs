#!/usr/bin/env node
// Keeps a portrait and reloads at once, in a browser that's busy drawing the drop. A page test
// can't do this, since each of its steps waits for the browser to finish what it was asked.
import { spawn } from "node:child_process"
import { once } from "node:events"
import { mkdtempSync, readFile, rmSync } from "node:fs"
import { createServer } from "node:http"
import { tmpdir } from "node:os"
import { extname, join } from "node:path"
import { setTimeout as sleep } from "node:timers/promises"

const { SITE, CHROME, CHROME_PATH } = process.env
const types = {
  ".html": "text/html",
  ".css": "text/css",
  ".js": "text/javascript",
  ".wasm": "application/wasm",
}

const server = createServer((request, response) => {
  const file = join(SITE, request.url === "/" ? "index.html" : request.url)
  readFile(file, (error, body) => {
    response.writeHead(error ? 404 : 200, { "content-type": types[extname(file)] ?? "text/plain" })
    response.end(body)
  })
}).listen(0, "127.0.0.1")

// Chromium's sandbox won't start for root. It exits by itself if this script's pipes close.
const profile = mkdtempSync(join(tmpdir(), "pond-"))
const flags = ["--headless", "--remote-debugging-pipe", `--user-data-dir=${profile}`]
if (process.getuid() === 0) flags.push("--no-sandbox")
const chromium = spawn(CHROME_PATH ?? CHROME ?? "chromium", [...flags, "about:blank"], {
  stdio: ["ignore", "ignore", "ignore", "pipe", "pipe"],
})

// The DevTools protocol, whose messages are JSON with a zero byte after each.
const replies = []
let sessionId, unread = "", onEvent = () => {}
chromium.stdio[4].on("data", chunk => {
  const messages = (unread + chunk).split("\0")
  unread = messages.pop()
  for (const { id, result, method } of messages.map(text => JSON.parse(text))) {
    id ? replies[id - 1](result) : onEvent(method)
  }
})

const send = (method, params = {}) => new Promise(resolve => {
  const id = replies.push(resolve)
  chromium.stdio[3].write(JSON.stringify({ id, sessionId, method, params }) + "\0")
})

async function evaluate(expression) {
  return (await send("Runtime.evaluate", { expression }))?.result.value
}

const textOf = selector => evaluate(`document.querySelector("${selector}")?.textContent`)
const press = key => send("Input.dispatchKeyEvent", { type: "keyDown", key })

async function until(condition) {
  while (!await condition()) await sleep(50)
}

// Whoever is asked whether to leave stays, and tries again a little later.
async function reload() {
  for (;; await sleep(200)) {
    const outcome = await new Promise(resolve => {
      onEvent = method => {
        if (method === "Page.javascriptDialogOpening") resolve("asked")
        if (method === "Page.loadEventFired") resolve("reloaded")
      }
      send("Page.reload")
    })
    if (outcome === "reloaded") return
    await send("Page.handleJavaScriptDialog", { accept: false })
  }
}

async function check() {
  const { targetId } = await send("Target.createTarget", { url: "about:blank" })
  sessionId = (await send("Target.attachToTarget", { targetId, flatten: true })).sessionId
  await send("Page.enable")
  await send("Emulation.setDeviceMetricsOverride", {
    width: 1280, height: 800, deviceScaleFactor: 1, mobile: false,
  })
  await send("Page.navigate", { url: `http://127.0.0.1:${server.address().port}/` })
  await until(async () => await evaluate(`document.querySelector("#eyepiece")?.width`) === 720)

  // This is about as slow as a phone, so that even a fast computer has no time to spare.
  await send("Emulation.setCPUThrottlingRate", { rate: 4 })
  await press("ArrowDown")
  await until(async () => await textOf(".tally") === "9% sharp, from 1 frame")
  await press("k")
  await until(async () => await textOf(".actions button") === "Take another")
  await reload()
  await until(() => textOf(".blank, .entry"))
  const totals = await textOf(".totals")
  if (totals !== "1 portrait, 1 of 9 species") return `after the reload, the notebook has ${totals}`
}

const problem = await Promise.race([check(), sleep(120_000, "it took over two minutes")])
sessionId = undefined
send("Browser.close")
await once(chromium, "exit")
rmSync(profile, { recursive: true, force: true, maxRetries: 5 })
if (problem) console.error(problem)
process.exit(problem ? 1 : 0)
