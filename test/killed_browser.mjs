#!/usr/bin/env node
// Plays the built page in Chromium, kills the browser, and looks at what comes back. A page test
// can't do this, since its browser never loses what it was told to store.
import assert from "node:assert/strict"
import { spawn } from "node:child_process"
import { once } from "node:events"
import { mkdtempSync, readFileSync, rmSync } from "node:fs"
import { createServer } from "node:http"
import { tmpdir } from "node:os"
import { extname, join } from "node:path"
import { setTimeout as sleep } from "node:timers/promises"

const { SITE, CHROME, CHROME_PATH } = process.env
const types = { ".html": "text/html", ".js": "text/javascript", ".css": "text/css", ".svg": "image/svg+xml" }

const stops = [2, 2, 2, 3, 3, 2, 26, 8, 4, 6, 16, 17, 13, 20, 11, 19, 15, 1]
const ledGame = JSON.stringify({ edition: 3, seed: 17, moves: stops.map(id => ({ fly_to: id })) })

const server = createServer((request, response) => {
  const file = join(SITE, request.url === "/" ? "index.html" : request.url)
  try {
    const body = readFileSync(file)
    response.writeHead(200, { "content-type": types[extname(file)] }).end(body)
  } catch {
    response.writeHead(404).end()
  }
}).listen(0, "127.0.0.1")

await once(server, "listening")
const address = `http://127.0.0.1:${server.address().port}/`
const profile = mkdtempSync(join(tmpdir(), "cranes-"))

// Opens the page, and takes the steps. Then the browser is killed, unless they've closed it.
async function visit(steps) {
  const chromium = spawn(
    CHROME ?? CHROME_PATH ?? "chromium",
    ["--headless", "--no-sandbox", "--remote-debugging-pipe", `--user-data-dir=${profile}`],
    { detached: true, stdio: ["ignore", "ignore", "ignore", "pipe", "pipe"] },
  )
  const exit = once(chromium, "exit")

  const waiting = []
  let unread = ""
  chromium.stdio[4].setEncoding("utf8").on("error", () => {}).on("data", text => {
    const messages = (unread + text).split("\0")
    unread = messages.pop()
    for (const message of messages.map(it => JSON.parse(it))) waiting[message.id]?.(message)
  })

  const send = (method, params, sessionId) => new Promise((resolve, reject) => {
    const id = waiting.push(({ result, error }) => error ? reject(Error(error.message)) : resolve(result)) - 1
    chromium.stdio[3].write(JSON.stringify({ id, method, params, sessionId }) + "\0")
    setTimeout(reject, 30_000, Error(`Chromium didn't answer ${method}`)).unref()
  })

  try {
    const { targetId } = await send("Target.createTarget", { url: "about:blank" })
    const { sessionId } = await send("Target.attachToTarget", { targetId, flatten: true })
    await send("Page.navigate", { url: address }, sessionId)

    const run = async expression =>
      (await send("Runtime.evaluate", { expression, returnByValue: true }, sessionId)).result.value
    const all = selector => `[...document.querySelectorAll(${JSON.stringify(selector)})]`

    // Waits until these are the texts of the selector's matches.
    async function expect(selector, texts) {
      const read = () => run(`${all(selector)}.map(it => it.textContent.trim())`)
      for (let tries = 0; tries < 100 && `${await read()}` !== `${texts}`; tries++) await sleep(100)
      assert.deepEqual(await read(), texts)
    }

    async function click(selector, text) {
      const control = `${all(selector)}.find(it => it.textContent.includes("${text}") && !it.disabled)`
      for (let tries = 0; tries < 100 && !await run(`!!${control}`); tries++) await sleep(100)
      assert(await run(`${control}.click(), true`), `there's no "${text}" to click`)
    }

    await steps({ run, expect, click, close: () => Promise.all([send("Browser.close"), exit]) })
  } finally {
    if (chromium.exitCode === null) process.kill(-chromium.pid, "SIGKILL")
    await exit
  }
}

try {
  await visit(async page => {
    await page.expect(".journal h2", ["Practice flight 1 of 5"])
    await page.run(`localStorage.setItem("cranes", ${JSON.stringify(ledGame)})`)
    await page.close()
  })

  await visit(async page => {
    await page.expect(".journal h2", ["Spring, year 2"])
    for (let journey = 0; journey < 6; journey++) {
      if (journey > 0) await sleep(5000)
      await page.click("button", "Watch them fly")
      await page.click("button", "Skip")
    }

    await sleep(2000)
  })

  await visit(async page => {
    await page.expect(".journal h2", ["Spring, year 5"])
    await page.click("[role=tab]", "Atlas")
    await page.expect(".plate:first-child .length", ["1,829 km"])
    assert.equal(await page.run(`document.querySelectorAll(".plate").length`), 7)
  })
} finally {
  server.close()
  server.closeAllConnections()
  rmSync(profile, { recursive: true, force: true, maxRetries: 5 })
}
