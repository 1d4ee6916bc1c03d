// Runs the built server on a data folder of its own, and calls it as a page would.
import { spawn } from 'node:child_process'
import { randomUUID } from 'node:crypto'
import { once } from 'node:events'
import fs from 'node:fs'
import http from 'node:http'
import os from 'node:os'
import { setTimeout as sleep } from 'node:timers/promises'

export class Server {
  #agent = new http.Agent({ keepAlive: true })
  #folder = fs.mkdtempSync(`${os.tmpdir()}/looms-`)
  #process

  constructor(port, settings = {}) {
    this.url = `http://127.0.0.1:${port}`
    this.env = { ...process.env, ...settings, PORT: port, DATA: `${this.#folder}/data` }
    process.on('exit', () => {
      this.#process?.kill('SIGKILL')
      fs.rmSync(this.#folder, { recursive: true, force: true, maxRetries: 3 })
    })
  }

  async start() {
    this.#process = spawn(process.env.PROGRAM, { env: this.env, stdio: 'ignore' })
    while (!(await fetch(`${this.url}/healthz`).catch(() => null))?.ok) {
      if (this.#process.exitCode !== null) throw Error('The server stopped as it started.')
      await sleep(50)
    }
  }

  async stop() {
    this.#agent.destroy()
    this.#process.kill()
    await once(this.#process, 'exit')
  }

  // In bytes, leaving out the program's own code. This needs Linux.
  memory() {
    const status = fs.readFileSync(`/proc/${this.#process.pid}/status`, 'utf8')
    return 1024 * status.match(/RssAnon:\s+(\d+)/)[1]
  }

  async post(name, args, headers = {}) {
    const request = http.request(`${this.url}/_calls/${name}`, {
      method: 'POST',
      agent: this.#agent,
      headers: { 'content-type': 'application/json', 'idempotency-key': randomUUID(), ...headers },
    })
    const [reply] = await once(request.end(JSON.stringify(args)), 'response')
    const body = Buffer.concat(await reply.toArray()).toString()
    return { status: reply.statusCode, body, cookie: reply.headers['set-cookie']?.[0].split(';')[0] }
  }
}

export function resultOf({ status, body }) {
  if (status !== 200) throw Error(`A call got ${status}: ${body}`)
  return JSON.parse(body)
}
