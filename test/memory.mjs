#!/usr/bin/env node
// Runs each kind of greedy script from one address against the built server, and fails if one adds
// more memory than README.md allows. Add a script here for any new change that saves a row.
//
// Each runs until it has spent its first burst. With RUN_FOR, as in slow/, it goes on for that many
// seconds instead. PACE is passed to the server.
import fs from 'node:fs'
import { setTimeout as sleep } from 'node:timers/promises'
import { Server, resultOf } from './support/server.mjs'

if (process.platform !== 'linux') {
  fs.writeFileSync(process.env.SKIP_FILE, 'It reads /proc, which only Linux has.')
  process.exit()
}

const pace = Number(process.env.PACE ?? 2)
const runFor = Number(process.env.RUN_FOR ?? 0)

// README.md's figures, and room for how much one start's memory differs from another's.
const allowed = seconds => pace * (3e6 + 72e6 * seconds / 3600) + 2e6

const range = count => [...Array(count).keys()]
const longName = i => '🧶'.repeat(27) + String(i % 1000).padStart(3, '0')
const together = (items, work) => Promise.all(items.map(work))
const forever = async work => { for (let i = 1; ; i++) await work(i) }

async function open(host, ...friends) {
  const id = await host('workshops/open', { name: '🧶'.repeat(40) })
  const { code, members } = await host('workshops/details', { id })
  for (const friend of friends) await friend('workshops/join', { code })
  return { id, code, host, caller: { person: members[0].id }, size: 1 + friends.length }
}

// The host calls, and hands over every seat.
async function rushRug({ id, host, caller, size }, round_number, seen = null) {
  await host('game/start', { id, caller, size: seen?.size ?? 'palace', seen: seen?.stamp })
  for (const place of [...range(size - 1).map(loom => ({ loom })), 'caller']) {
    await host('game/hand_over', { id, round_number, place, times_passed: 0 })
  }
}

// Sixteen at a time, each four guests do this twenty times, which is how many workshops they can be in.
const inFours = work => ({ spare }) => together(range(16), async () => {
  for (;;) {
    const four = await together(range(4), spare)
    for (const _ of range(20)) await work(...four)
  }
})

// A script's own guests come from its address. A `spare` was made elsewhere, since a script could
// have saved up any number of those.
const scripts = {
  'repeats "I\'m here"': ({ guest }) => together(range(32), async i => {
    const { id, host } = await open(await guest(i))
    await forever(() => host('hosting/stay', { id }))
  }),

  'passes a loom among 584 guests': async ({ guest }) => {
    const guests = []
    for (const i of range(600)) guests.push(await guest(i))
    await together(guests.splice(0, 16), async first => {
      const { id, code, host, caller } = await open(first)
      await forever(async round_number => {
        await host('game/start', { id, caller, size: 'doormat' })
        for (const sitter of guests) {
          await sitter('workshops/join', { code })
          await sitter('game/take_seat', { id, round_number, place: { loom: 0 } })
          await sitter('workshops/leave', { id })
        }
        await host('game/hand_over', { id, round_number, place: 'caller', times_passed: 0 })
      })
    })
  },

  'opens workshops': inFours(host => open(host)),
  'fills workshops': inFours(open),
  'makes one rug in each': inFours(async host => rushRug(await open(host), 1)),
  'makes one rug in each, with four names': inFours(async (...four) => rushRug(await open(...four), 1)),

  'makes rugs': inFours(async host => {
    const workshop = await open(host)
    for (const number of [1, 2, 3]) await rushRug(workshop, number)
  }),

  'ends commissions': ({ spare }) => together(range(200), async () => {
    const workshop = await open(await spare())
    const { id, host } = workshop
    await forever(async number => {
      await host('commissions/take_on', { id, number, kind: 'sultan' })
      const stamp = { number, filled: 0, has_second_chance: true }
      await rushRug(workshop, number, { size: 'runner', stamp })
      await host('commissions/give_up', { id, seen: { ...stamp, filled: 1 } })
    })
  }),

  'plays every line': ({ spare }) => together(range(200), async () => {
    const { id, host, caller } = await open(await spare())
    await forever(async round_number => {
      await host('game/start', { id, caller, size: 'palace' })
      for (const i of range(12)) {
        const turn = { workshop_id: id, round_number, line_number: i + 1 }
        await host('game/sing', { turn, line: { count: 1, dye: 'red' } })
      }
    })
  }),

  'asks for mail': ({ visit }) => together(range(4), k => forever(i => {
    const email = `${k}.${i}.${'x'.repeat(50)}@${'y'.repeat(60).concat('.').repeat(3)}example`
    return visit('account/join', { name: longName(i), email, password: 'a-password' })
  })),
}

class Over extends Error {}

async function measure(port, script) {
  const server = new Server(port, {
    PACE: pace,
    STET_BEHIND_PROXY: 'http',
    HOSTS: '127.0.0.1',
    SMTP: '127.0.0.1:1',
    MAIL_FROM: 'app@example.com',
    SITE_URL: 'https://app.example',
  })
  const settled = async () => { await sleep(500); return server.memory() }
  const enter = (post, i, headers) => post('account/enter_as_guest', { name: longName(i) }, headers)

  await server.start()
  const spares = []
  await together(range(32), async k => {
    for (const i of range(Math.ceil(allowed(runFor) / 125_000))) {
      const address = { 'x-forwarded-for': `203.0.113.${k + 32 * (i % 8)}` }
      spares.push((await enter(server.post.bind(server), i, address)).cookie)
    }
  })

  await server.stop()
  await server.start()
  const before = await settled()
  const began = Date.now()
  let deadline = began + 1000 * (runFor || 20), refusals = 0

  // This waits out a limit, and tries again.
  async function post(name, args, headers) {
    while (Date.now() < deadline) {
      const reply = await server.post(name, args, headers)
      if (reply.status !== 429 && !reply.body.includes('a lot of rounds')) return reply
      if (++refusals === 100 && !runFor) deadline = 0
      await sleep(50)
    }
    throw new Over()
  }

  const client = cookie => async (name, args) => resultOf(await post(name, args, { cookie }))
  await script({
    visit: post,
    guest: async i => client((await enter(post, i)).cookie),
    spare() {
      if (spares.length === 1) deadline = 0
      return client(spares.pop())
    },
  }).catch(e => { if (!(e instanceof Over)) throw e })

  const seconds = (Date.now() - began) / 1000
  const running = await settled() - before
  await server.stop()
  await server.start()
  const kept = await settled() - before
  await server.stop()
  return { seconds, running, kept }
}

const megabytes = bytes => `${(bytes / 1e6).toFixed(1)} MB`
const waiting = Object.entries(scripts)
await together(range(4), async lane => {
  while (waiting.length) {
    const [name, script] = waiting.shift()
    const { seconds, running, kept } = await measure(Number(process.env.PORT) + lane, script)
    const isOk = kept <= allowed(seconds)
    if (!isOk) process.exitCode = 1
    console.log(
      `${isOk ? 'ok' : 'FAILED'}: a script that ${name} added ${megabytes(running)} in ${seconds.toFixed(0)} s,`,
      `and ${megabytes(kept)} outlasted a restart, of ${megabytes(allowed(seconds))} allowed.`,
    )
  }
})
