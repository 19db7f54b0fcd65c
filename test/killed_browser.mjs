#!/usr/bin/env node
// Kills a real Chromium just after a change, and looks at what the page opens with. A page test can
// only close a tab, which gives the browser time to save.
import { spawn, spawnSync } from "node:child_process"
import { once } from "node:events"
import { mkdtempSync, readFileSync, rmSync, writeFileSync } from "node:fs"
import { createServer } from "node:http"
import { tmpdir } from "node:os"
import { extname, join } from "node:path"
import { setTimeout as sleep } from "node:timers/promises"

const { SITE, SKIP_FILE, CHROME, CHROME_PATH } = process.env
const chromium = CHROME_PATH || CHROME || "chromium"
const profile = mkdtempSync(join(tmpdir(), "killed-browser-"))
const types = { ".html": "text/html", ".js": "text/javascript", ".css": "text/css" }
const earlierProject = readFileSync("site/src/earlier_project.json", "utf8")
const repeatField = `document.querySelector('input[max="96"]')`

const server = createServer((request, response) => {
  const path = request.url === "/" ? "/index.html" : request.url
  try {
    const body = readFileSync(join(SITE, path))
    response.writeHead(200, { "content-type": types[extname(path)] ?? "text/plain" }).end(body)
  } catch {
    response.writeHead(404).end()
  }
})

// Opens the page in a browser with the one profile, does `steps`, and then kills the browser.
async function visit(steps) {
  const flags = ["--headless", "--no-sandbox", "--remote-debugging-pipe", `--user-data-dir=${profile}`]
  const stdio = ["ignore", "ignore", "ignore", "pipe", "pipe"]
  const browser = spawn(chromium, flags, { stdio, detached: true })
  const exited = once(browser, "exit")
  try {
    const call = connect(browser)
    const url = `http://127.0.0.1:${server.address().port}/`
    const { targetId } = await call("Target.createTarget", { url })
    const { sessionId } = await call("Target.attachToTarget", { targetId, flatten: true })
    const run = async expression => {
      return (await call("Runtime.evaluate", { expression }, sessionId))?.result.value
    }

    await steps(run, () => Promise.race([call("Browser.close").then(() => exited), exited]))
  } finally {
    if (browser.exitCode === null) process.kill(-browser.pid, "SIGKILL")
    await exited
  }
}

// The DevTools protocol, as JSON messages that each end in a zero byte.
function connect(browser) {
  const waiting = []
  let unread = ""
  browser.stdio[4].setEncoding("utf8").on("error", () => {}).on("data", text => {
    const messages = (unread + text).split("\0")
    unread = messages.pop()
    for (const { id, result } of messages.map(JSON.parse)) waiting[id]?.(result)
  })

  return (method, params, sessionId) => new Promise((resolve, reject) => {
    const id = waiting.push(resolve) - 1
    browser.stdio[3].write(JSON.stringify({ id, method, params, sessionId }) + "\0")
    setTimeout(reject, 60_000, new Error(`${method} had no answer`)).unref()
  })
}

async function expectRepeat(run, stitches) {
  let shown
  for (let tries = 0; tries < 200; tries++) {
    shown = await run(`${repeatField}?.value`)
    if (shown === String(stitches)) return
    await sleep(100)
  }

  throw new Error(`the repeat has ${shown} stitches, and should have ${stitches}`)
}

// The two seconds are for the disk. They're less than Chromium holds back its local storage for.
async function lengthenRepeat(run, stitches) {
  await run(`document.querySelector('[aria-label^="Lengthen"]').click()`)
  await expectRepeat(run, stitches)
  await sleep(2000)
}

// Leaves a repeat of 33 stitches in local storage, and closes the browser so that it's on the disk.
function saveAsEarlierPageDid() {
  return visit(async (run, close) => {
    await expectRepeat(run, 30)
    await run(`localStorage.setItem("project", ${JSON.stringify(earlierProject)})`)
    await close()
  })
}

try {
  if (spawnSync(chromium, ["--version"]).error) {
    writeFileSync(SKIP_FILE, "Chromium wasn't found.")
  } else {
    await once(server.listen(0, "127.0.0.1"), "listening")
    await saveAsEarlierPageDid()

    // The first kill comes when there's only the earlier copy to fall back on.
    for (const stitches of [33, 34, 35]) {
      await visit(async run => {
        await expectRepeat(run, stitches)
        await lengthenRepeat(run, stitches + 1)
      })
    }

    // A visit that changes nothing mustn't lose anything either.
    for (let visits = 0; visits < 2; visits++) await visit(run => expectRepeat(run, 36))
  }
} finally {
  server.close()
  rmSync(profile, { recursive: true, force: true, maxRetries: 10 })
}
