// Opens the built site in a Chromium that's started with flags of our own. A page test can't turn
// on high-contrast colors or change the default text size, so the scripts beside this one do.
import { spawn } from "node:child_process"
import { once } from "node:events"
import { mkdirSync, mkdtempSync, readFileSync, rmSync, writeFileSync } from "node:fs"
import { createServer } from "node:http"
import { tmpdir } from "node:os"
import { extname, join } from "node:path"
import { setTimeout as sleep } from "node:timers/promises"

const saveKey = "what-the-soles-say"
const contentTypes = { ".html": "text/html", ".js": "text/javascript" }

async function serveSite() {
  const server = createServer((request, response) => {
    const path = request.url === "/" ? "index.html" : request.url
    try {
      const body = readFileSync(join(process.env.SITE, path))
      response.writeHead(200, { "content-type": contentTypes[extname(path)] }).end(body)
    } catch {
      response.writeHead(404).end()
    }
  })

  await once(server.listen(0, "127.0.0.1"), "listening")
  return server
}

// Returns a function that sends a command of the DevTools protocol, and waits for its result.
function connect(browser) {
  const waiting = new Map()
  let lastId = 0, unread = ""
  browser.stdio[4].setEncoding("utf8").on("data", text => {
    const messages = (unread + text).split("\0")
    unread = messages.pop()
    for (const message of messages.map(JSON.parse)) waiting.get(message.id)?.(message)
  })

  return async (method, params = {}, sessionId) => {
    const id = ++lastId
    browser.stdio[3].write(JSON.stringify({ id, method, params, sessionId }) + "\0")
    const { result, error } = await new Promise(resolve => waiting.set(id, resolve))
    waiting.delete(id)
    if (error) throw new Error(`${method}: ${error.message}`)
    return result
  }
}

class Tab {
  constructor(send, address) { Object.assign(this, { send, address }) }

  // Calls a function in the page. It can use nothing from the script but its arguments.
  async run(code, ...args) {
    const expression = `(${code})(...${JSON.stringify(args)})`
    const { result, exceptionDetails } =
      await this.send("Runtime.evaluate", { expression, awaitPromise: true, returnByValue: true })
    if (exceptionDetails) throw new Error(exceptionDetails.exception.description)
    return result.value
  }

  async resize(width, height) {
    const metrics = { width, height, deviceScaleFactor: 1, mobile: false }
    await this.send("Emulation.setDeviceMetricsOverride", metrics)
  }

  // Opens the story that these moves lead to.
  async open(moves) {
    if (await this.run(() => location.href) !== this.address) await this.load()
    const save = JSON.stringify({ moves })
    await this.run((key, save) => localStorage.setItem(key, save), saveKey, save)
    await this.load()
  }

  async load() {
    await this.send("Page.navigate", { url: this.address })
    const deadline = Date.now() + 60_000
    while (!await this.run(() => document.querySelector("#story") !== null)) {
      if (Date.now() > deadline) throw new Error("the page wasn't drawn within a minute")
      await sleep(20)
    }

    await this.settle()
  }

  // Waits until the page is drawn, with its fades and slides at their end.
  async settle() {
    await this.run(async () => {
      const frame = () => new Promise(requestAnimationFrame)
      await frame()
      for (const animation of document.getAnimations()) {
        if (animation.effect.getComputedTiming().endTime < Infinity) animation.finish()
        else animation.cancel()
      }
      await frame()
    })
  }

  // Clicks the last element that matches and has this text in it, and leaves the pointer there.
  async press(selector, text = "") {
    const point = await this.run((selector, text) => {
      const element = [...document.querySelectorAll(selector)]
        .findLast(match => match.textContent.includes(text))

      // A sticky counter stays put until the customer beside it has scrolled by.
      for (let tries = 0; tries < 50; tries++) {
        element.scrollIntoView({ block: "nearest", inline: "nearest" })
        const { left, top, width, height } = element.getBoundingClientRect()
        const x = left + width / 2, y = top + height / 2
        if (element.contains(document.elementFromPoint(x, y))) return { x, y }
      }

      throw new Error(`${selector} ${text} can't be reached`)
    }, selector, text)

    await this.send("Input.dispatchMouseEvent", { type: "mouseMoved", ...point })
    for (const type of ["mousePressed", "mouseReleased"]) {
      await this.send("Input.dispatchMouseEvent", { type, ...point, button: "left", clickCount: 1 })
    }

    await this.settle()
  }

  // Each line of text in the matches, outside the drawings. An open dialog hides what's under it.
  linesOfText(selector) {
    return this.run(selector => {
      const top = [...document.querySelectorAll("dialog[open]")].at(-1) ?? document.body
      const panes = [top, ...top.querySelectorAll("*")]
        .filter(box => box === top || getComputedStyle(box).overflowX === "auto")

      // Whether a line stays on the button or card that it's written on, and can be scrolled to.
      function fitsIn(element, line) {
        const style = getComputedStyle(element), edges = element.getBoundingClientRect()
        if (panes.includes(element)) return line.left + element.scrollLeft >= edges.left

        const hasEdges = style.backgroundColor !== "rgba(0, 0, 0, 0)"
          || style.backgroundImage !== "none" || style.overflow !== "visible"
        const isInside = line.left >= edges.left - 1 && line.right <= edges.right + 1
          && line.top >= edges.top - 1 && line.bottom <= edges.bottom + 1
        return (isInside || !hasEdges) && fitsIn(element.parentElement, line)
      }

      const walker = document.createTreeWalker(top, NodeFilter.SHOW_TEXT), lines = []
      while (walker.nextNode()) {
        const text = walker.currentNode.data.trim(), element = walker.currentNode.parentElement
        if (!text || !element.closest(selector) || element.closest("svg, .sr-only")) continue

        const range = new Range()
        range.selectNode(walker.currentNode)
        for (const box of range.getClientRects()) {
          const corners = [[box.left + 1, box.top + 1], [box.right - 1, box.bottom - 1]]
          lines.push({
            text,
            box: box.toJSON(),
            fontSize: parseFloat(getComputedStyle(element).fontSize),
            pane: panes.findLastIndex(pane => pane.contains(element)),
            isDisabled: element.closest(":disabled") !== null,
            isInView: corners.every(([x, y]) => document.elementsFromPoint(x, y).includes(element)),
            isWhole: fitsIn(element, box),
          })
        }
      }

      return lines
    }, selector)
  }

  // The window as a PNG in base64. With a name, it's also kept in tmp/screenshots.
  async picture(name) {
    const { data } = await this.send("Page.captureScreenshot")
    if (name) {
      mkdirSync("tmp/screenshots", { recursive: true })
      writeFileSync(`tmp/screenshots/${name}.png`, data, "base64")
    }

    return data
  }
}

export async function withTab(flags, steps) {
  const server = await serveSite()
  const profile = mkdtempSync(join(tmpdir(), "soles-"))

  // Chromium won't start as root with its sandbox on.
  const sandbox = process.getuid?.() === 0 ? ["--no-sandbox"] : []
  const browser = spawn(
    process.env.CHROME_PATH ?? "chromium",
    ["--headless", "--remote-debugging-pipe", `--user-data-dir=${profile}`, ...sandbox, ...flags],
    { stdio: ["ignore", "ignore", "ignore", "pipe", "pipe"] },
  )

  const send = connect(browser)
  try {
    const { targetId } = await send("Target.createTarget", { url: "about:blank" })
    const { sessionId } = await send("Target.attachToTarget", { targetId, flatten: true })
    const address = `http://127.0.0.1:${server.address().port}/`
    const tab = new Tab((method, params) => send(method, params, sessionId), address)
    await tab.resize(1280, 800)
    return await steps(tab)
  } finally {
    send("Browser.close")
    await once(browser, "exit")
    server.close()
    rmSync(profile, { recursive: true, force: true, maxRetries: 5 })
  }
}
