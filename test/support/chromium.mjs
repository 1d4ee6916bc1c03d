// Drives one tab of Chromium, for what a scene's tabs can't do.
import { spawn, spawnSync } from 'node:child_process'
import fs from 'node:fs'
import os from 'node:os'
import { setTimeout as sleep } from 'node:timers/promises'

const names = [process.env.CHROME_PATH, 'chromium', 'chromium-browser', 'google-chrome']
export const chromium = names.find(name => name && spawnSync(name, ['--version']).status === 0)

export async function openTab(...moreFlags) {
  const folder = fs.mkdtempSync(`${os.tmpdir()}/looms-`)
  const flags = ['--headless', '--remote-debugging-pipe', `--user-data-dir=${folder}`, ...moreFlags]
  if (process.getuid() === 0) flags.push('--no-sandbox')  // It won't start as root otherwise.
  const browser = spawn(chromium, flags, { detached: true, stdio: ['ignore', 'ignore', 'ignore', 'pipe', 'pipe'] })
  const closed = new Promise(resolve => browser.on('close', resolve))
  process.on('exit', () => browser.kill())

  const waiting = new Map()
  let lastId = 0, unread = '', sessionId
  browser.stdio[4].setEncoding('utf8').on('data', text => {
    const messages = (unread + text).split('\0')
    unread = messages.pop()
    for (const message of messages.map(it => JSON.parse(it))) waiting.get(message.id)?.(message)
  })

  async function send(method, params = {}) {
    browser.stdio[3].write(`${JSON.stringify({ id: ++lastId, method, params, sessionId })}\0`)
    const { result, error } = await new Promise(resolve => waiting.set(lastId, resolve))
    if (error) throw Error(`${method}: ${error.message}`)
    return result
  }

  // Calls a function in the page, which can't see this script's variables.
  async function run(fn, ...args) {
    const expression = `(${fn})(...${JSON.stringify(args)})`
    const reply = await send('Runtime.evaluate', { expression, awaitPromise: true, returnByValue: true })
    if (reply.exceptionDetails) throw Error(reply.exceptionDetails.exception.description)
    return reply.result.value
  }

  async function waitFor(selector) {
    for (let tries = 0; !(await run(it => !!document.querySelector(it), selector)); tries++) {
      if (tries === 300) throw Error(`Nothing matches ${selector}.`)
      await sleep(100)
    }
  }

  async function click(selector) {
    await waitFor(selector)
    await run(it => document.querySelector(it).click(), selector)
  }

  // The server's drawing of a screen comes first, so this waits until the page has a query of its own.
  async function visit(url) {
    await send('Page.navigate', { url })
    const isLive = () => performance.getEntriesByType('resource').some(it => it.name.includes('/_calls/'))
    for (let tries = 0; !(await run(isLive).catch(() => false)); tries++) {
      if (tries === 300) throw Error(`${url} didn't start.`)
      await sleep(100)
    }
  }

  async function close() {
    // Its helpers go too, or they'd still be writing to the folder.
    process.kill(-browser.pid, 'SIGKILL')
    await closed
    await fs.promises.rm(folder, { recursive: true, force: true, maxRetries: 10 })
  }

  const { targetId } = await send('Target.createTarget', { url: 'about:blank' })
  sessionId = (await send('Target.attachToTarget', { targetId, flatten: true })).sessionId
  return { send, run, waitFor, click, visit, close }
}
