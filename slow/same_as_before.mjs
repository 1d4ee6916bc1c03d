#!/usr/bin/env node
// Checks that a change which should alter nothing hasn't, in about ten minutes. An earlier build
// saves some workshops and shows them, and then this build has to send the same replies and draw the
// same screens from that data. With PICTURES set to a folder, it saves each screen there.
//
//     slow/same_as_before.mjs EARLIER_BUILD tmp/main
import fs from 'node:fs'
import { setTimeout as sleep } from 'node:timers/promises'
import { openTab } from '../test/support/chromium.mjs'
import { Server, resultOf } from '../test/support/server.mjs'

const [earlier, later] = process.argv.slice(2)
const server = new Server(process.env.PORT ?? 8090)

async function serve(program) {
  process.env.PROGRAM = program
  await server.start()
}

async function guest(name) {
  const { cookie } = await server.post('account/enter_as_guest', { name })
  const call = async (route, args = {}) => resultOf(await server.post(route, args, { cookie }))
  return Object.assign(call, { cookie, label: name })
}

// ## The data

await serve(earlier)
const [ann, bo, cy, di] = await Promise.all(['Ann', 'Bo', 'Cy', 'Di'].map(guest))

// Ann hosts and calls, and has made two rugs for a commission with Bo and Cy.
async function workshop(name) {
  const id = await ann('workshops/open', { name })
  const { code, members } = await ann('workshops/details', { id })
  for (const friend of [bo, cy]) await friend('workshops/join', { code })
  await ann('commissions/take_on', { id, number: 1, kind: 'inn' })
  const stamp = async () => (await ann('commissions/latest', { id })).open.stamp
  const start = async size => ann('game/start', { id, caller: { person: members[0].id }, size, seen: await stamp() })
  for (const round_number of [1, 2]) {
    await start('doormat')
    await playLine(id, round_number, 1, [bo, cy])
    for (const place of [{ loom: 0 }, { loom: 1 }, 'caller']) {
      await ann('game/hand_over', { id, round_number, place, times_passed: 0 })
    }
  }
  return { id, code, stamp, start }
}

async function playLine(workshop_id, round_number, line_number, knotters) {
  const turn = { workshop_id, round_number, line_number }
  await ann('game/sing', { turn, line: { count: 3, dye: 'red' } })
  for (const knotter of knotters) await knotter('game/answer', { turn, choice: 'tie' })
}

// The attic is waiting for a knotter, and the cellar for its caller. In each, a seat has passed
// away and back. The shed is between rounds, and the barn has given up.
const [attic, cellar, shed, barn] = await Promise.all(['Attic', 'Cellar', 'Shed', 'Barn'].map(workshop))
for (const { id, code, start } of [attic, cellar]) {
  await start('runner')
  await playLine(id, 3, 1, [bo, cy])
  await bo('game/hand_over', { id, round_number: 3, place: { loom: 0 }, times_passed: 0 })
  await playLine(id, 3, 2, [cy])
  await bo('game/take_seat', { id, round_number: 3, place: { loom: 0 } })
  await di('workshops/join', { code })
}
await playLine(attic.id, 3, 3, [cy])
await ann('commissions/give_up', { id: barn.id, seen: await barn.stamp() })
await cy('hosting/ask', { id: attic.id })
await sleep(121_000)  // The request's time is then up, so it reads the same to both builds.

// ## What a build makes of it

const at = ({ id }) => `/workshops/${id}`
const screens = {
  welcome: [null, '/'],
  forgot: [ann, '/forgot-password'],
  home: [ann, '/'],
  rules: [ann, '/', '[aria-label="How to play"]'],
  account: [ann, '/account'],
  invitation: [di, `/join/${shed.code}`],
  'caller-waiting': [ann, at(attic)],
  'caller-choosing': [ann, at(cellar), '[aria-label=blue]'],
  people: [ann, at(cellar), '[aria-label=People]'],
  'knotter-deciding': [bo, at(attic)],
  'knotter-asking': [cy, at(attic)],
  listener: [di, at(attic)],
  lobby: [ann, at(shed)],
  ending: [ann, at(barn)],
  rug: [bo, `${at(attic)}/rugs/1`],
}

const pictured = [[1280, 720], [390, 800], [740, 280]]
const themes = {
  light: { 'prefers-color-scheme': 'light' },
  dark: { 'prefers-color-scheme': 'dark' },
  forced: { 'prefers-color-scheme': 'light', 'forced-colors': 'active' },
}

// The caller's layout changes between each of these pairs.
const widths = [390, 640, 641, 832, 833, 1280], heights = [280, 512, 513, 640, 641, 960, 961]

// Every element's place and style. It runs in the page.
function styles() {
  return [...document.querySelectorAll('body *:not(svg *, script)')].map(it => {
    const style = getComputedStyle(it), { width, height } = it.getBoundingClientRect()
    const isUnused = name => style.position === 'static' && /^(top|bottom|inset)/.test(name)
    const values = [...style].filter(name => !isUnused(name)).map(name => `${name}: ${style.getPropertyValue(name)}`)
    return [`${it.localName}.${it.getAttribute('class')} ${width}x${height}`, ...values.sort()].join('\n')
  }).join('\n')
}

// Redrawing only a part of the window leaves curved edges a little different from run to run.
const tab = await openTab('--disable-partial-raster')

async function open([person, path, button]) {
  await tab.send('Network.clearBrowserCookies')
  const [name, value] = person?.cookie.split('=') ?? []
  if (person) await tab.send('Network.setCookie', { url: server.url, name, value })
  await show([1280, 720], 'light')
  await tab.visit(server.url + path)
  await sleep(1000)
  if (button) await tab.click(button)
  await sleep(500)
  await tab.run(() => { for (const it of document.querySelectorAll('time')) it.replaceWith('then') })
}

async function show([width, height], theme) {
  const features = Object.entries({ ...themes[theme], 'prefers-reduced-motion': 'reduce' })
  await tab.send('Emulation.setEmulatedMedia', { features: features.map(([name, value]) => ({ name, value })) })
  await tab.send('Emulation.setDeviceMetricsOverride', { width, height, deviceScaleFactor: 1, mobile: false })
  await tab.run(async () => {
    document.activeElement.blur()
    await new Promise(resolve => requestAnimationFrame(() => requestAnimationFrame(resolve)))
    for (const it of document.getAnimations()) it.finish()
  })
}

async function observe(build) {
  const seen = new Map()
  for (const { cookie, label } of [ann, bo, cy, di]) {
    const ask = async (route, args) => {
      const { status, body } = await server.post(route, args, { cookie })
      seen.set(`${route} ${JSON.stringify(args)} for ${label}`, `${status} ${body}`)
    }
    for (const route of ['workshops/mine', 'workshops/with_host_requests']) await ask(route, {})
    for (const { id } of [attic, cellar, shed, barn]) {
      for (const route of ['workshops/details', 'game/stage', 'rugs/newest', 'commissions/latest']) await ask(route, { id })
      for (const route of ['rugs/gallery', 'commissions/history']) await ask(route, { id, before: null })
      for (const round_number of [1, 2, 3]) await ask('rugs/story', { id, round_number })
    }
  }

  for (const [name, screen] of Object.entries(screens)) {
    await open(screen)
    seen.set(`${name}'s title`, await tab.run(() => document.title))
    for (const size of pictured) {
      for (const theme in themes) {
        const label = `${name}-${size.join('x')}-${theme}`
        await show(size, theme)
        const { data } = await tab.send('Page.captureScreenshot')
        if (process.env.PICTURES) fs.writeFileSync(`${process.env.PICTURES}/${label}-${build}.png`, data, 'base64')
        seen.set(`${label}'s picture`, data).set(`${label}'s styles`, await tab.run(styles))
      }
    }

    for (const size of name.startsWith('caller') ? widths.flatMap(w => heights.map(h => [w, h])) : []) {
      await show(size, 'light')
      seen.set(`${name} at ${size.join('x')}`, await tab.run(styles))
    }
  }

  return seen
}

async function switchTo(program) {
  await server.stop()
  await serve(program)
}

const was = await observe('earlier')
await switchTo(later)
const now = await observe('later')
for (const [name, value] of was) {
  if (now.get(name) === value) continue
  const [a, b] = [value, now.get(name)].map(it => it.split('\n'))
  const line = a.findIndex((it, i) => it !== b[i])
  console.log(`FAILED: ${name}: "${a[line]?.slice(0, 80)}" is now "${b[line]?.slice(0, 80)}".`)
  process.exitCode = 1
}
console.log(`Compared ${was.size} replies and screens.`)

// ## Tabs that stay open through the upgrade

// The page drops a press that comes just after another.
async function press(label) {
  await sleep(1500)
  await tab.run(label => [...document.querySelectorAll('button')].find(it => it.innerText.trim() === label).click(), label)
}

async function inOldTab(screen, play) {
  await switchTo(earlier)
  await open(screen)
  await tab.run(() => { window.isOld = true })
  await switchTo(later)
  await play()
  if (!(await tab.run(() => window.isOld))) throw Error('An open tab had to reload.')
}

await inOldTab([bo, at(attic)], async () => {
  for (const label of ['Tie it', 'Hand over', 'Hand it over', 'Take this seat', 'Hand over', 'Hand it over']) await press(label)
  await tab.waitFor('.round .empty')
  for (const place of [{ loom: 1 }, 'caller']) await ann('game/hand_over', { id: attic.id, round_number: 3, place, times_passed: 0 })
  await tab.waitFor('.result')
})

await inOldTab([ann, at(shed)], async () => {
  await press('Start the round')
  await tab.waitFor('.round')
})

console.log('Open tabs answered, handed over, took a seat, were shown a rug and started a round.')

await tab.close()
await server.stop()
