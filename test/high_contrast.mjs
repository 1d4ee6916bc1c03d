#!/usr/bin/env node
// With forced colors on, checks that whatever is picked or wrong looks different from how it would
// if it weren't. With PICTURES set to a folder, it saves each screen there.
import assert from 'node:assert/strict'
import fs from 'node:fs'
import { chromium, openTab } from './support/chromium.mjs'
import { Server, resultOf } from './support/server.mjs'

if (!chromium) {
  fs.writeFileSync(process.env.SKIP_FILE, 'It needs Chromium.')
  process.exit()
}

const server = new Server(process.env.PORT)
await server.start()
const tab = await openTab()
await tab.send('Emulation.setDeviceMetricsOverride', { width: 1100, height: 1500, deviceScaleFactor: 1, mobile: false })

async function guest(name) {
  const { cookie } = await server.post('account/enter_as_guest', { name })
  const call = async (route, args) => resultOf(await server.post(route, args, { cookie }))
  call.visit = async path => {
    const [name, value] = cookie.split('=')
    await tab.send('Network.setCookie', { url: server.url, name, value })
    await tab.visit(server.url + path)
  }
  return call
}

async function picture() {
  await tab.run(() => { for (const it of document.getAnimations()) it.finish() })
  return (await tab.send('Page.captureScreenshot')).data
}

// How many pixels in and around one of `stated` differ plainly between two pictures. It runs in the page.
async function countChanged(index, pictures) {
  const box = (stated[index].closest('label') ?? stated[index]).getBoundingClientRect()
  const [a, b] = await Promise.all(pictures.map(async data => {
    const image = await createImageBitmap(new Blob([Uint8Array.from(atob(data), c => c.charCodeAt(0))]))
    const context = new OffscreenCanvas(image.width, image.height).getContext('2d')
    context.drawImage(image, 0, 0)
    return context.getImageData(box.x - 1, box.y - 1, box.width + 2, box.height + 2).data
  }))
  let count = 0
  for (let i = 0; i < a.length; i += 4) count += [0, 1, 2].some(c => Math.abs(a[i + c] - b[i + c]) > 80)
  return count
}

// Every way in which the page says that something is picked, current or wrong.
const states = ':checked, [aria-pressed=true], [aria-current], [aria-invalid=true], [data-look=wrong], [data-look=coming]'

// Takes those states away for a moment, and fails if an element looks much the same without its own.
// It returns their names.
async function marked(screen) {
  const names = await tab.run(states => {
    document.activeElement.blur()
    window.stated = [...document.querySelectorAll(states)]
    return stated.map(it => it.ariaLabel ?? it.name ?? `${it.dataset.look ?? 'item'} ${[...it.parentNode.children].indexOf(it) + 1}`)
  }, states)

  const real = await picture()
  if (process.env.PICTURES) fs.writeFileSync(`${process.env.PICTURES}/${screen}.png`, real, 'base64')
  await tab.run(() => {
    window.undo = stated.map(it => {
      const copy = it.cloneNode(), wasChecked = it.checked
      it.checked = false
      for (const name of ['aria-pressed', 'aria-current', 'aria-invalid', 'data-look']) it.removeAttribute(name)
      return () => {
        it.checked = wasChecked
        for (const { name, value } of copy.attributes) it.setAttribute(name, value)
      }
    })
  })

  const plain = await picture()
  await tab.run(() => { for (const step of undo) step() })
  for (const [index, name] of names.entries()) {
    if (await tab.run(countChanged, index, [real, plain]) < 60) {
      console.log(`FAILED: on ${screen}, nothing marks "${name}".`)
      process.exitCode = 1
    }
  }
  return names
}

for (const scheme of ['light', 'dark']) {
  const features = { 'forced-colors': 'active', 'prefers-color-scheme': scheme, 'prefers-reduced-motion': 'reduce' }
  await tab.send('Emulation.setEmulatedMedia', { features: Object.entries(features).map(([name, value]) => ({ name, value })) })

  const [ann, bo, cy, di] = await Promise.all(['Ann', 'Bo', 'Cy', 'Di'].map(guest))
  const id = await ann('workshops/open', { name: 'Attic' })
  const { code, members } = await ann('workshops/details', { id })
  for (const friend of [bo, cy, di]) await friend('workshops/join', { code })

  await ann.visit(`/workshops/${id}`)
  for (const label of ['Bo calls', 'Runner']) await tab.click(`[aria-label="${label}"]`)
  assert.deepEqual(await marked(`${scheme}-form`), ['Bo calls', 'Runner'])

  // Only Bo ties: two knots that are right, and then two that are wrong.
  await ann('game/start', { id, caller: { person: members[0].id }, size: 'runner' })
  const { pattern } = (await ann('game/stage', { id })).under_way.sight.caller[0]
  const wrong = ['red', 'blue', 'gold'].find(dye => !pattern.slice(2, 4).includes(dye))
  async function play(line_number, dye) {
    const turn = { workshop_id: id, round_number: 1, line_number }
    await ann('game/sing', { turn, line: { count: 2, dye } })
    await bo('game/answer', { turn, choice: line_number <= 2 ? 'tie' : 'sit_out' })
    for (const knotter of [cy, di]) await knotter('game/answer', { turn, choice: 'sit_out' })
  }

  await play(1, pattern[0])
  await play(2, wrong)
  await ann.visit(`/workshops/${id}`)
  for (const label of ['Sound', 'one', 'blue']) await tab.click(`[aria-label="${label}"]`)
  assert.deepEqual(
    await marked(`${scheme}-caller`),
    ['Sound', 'item 2', 'wrong 3', 'wrong 4', 'coming 5', 'coming 1', 'coming 1', 'one', 'blue'],
  )

  for (let line = 3; line <= 11; line++) await play(line, 'red')
  await bo.visit(`/workshops/${id}/rugs/1`)
  assert.deepEqual(await marked(`${scheme}-rug`), ['wrong 3', 'wrong 4'])

  await ann('commissions/take_on', { id, number: 1, kind: 'inn' })
  await ann.visit(`/workshops/${id}`)
  assert.deepEqual(await marked(`${scheme}-commission`), ['item 1', 'wrong 3', 'wrong 4', 'Ann calls'])

  await ann.visit('/')
  await tab.run(() => {
    const field = document.querySelector('[name=name]')
    field.value = 'x'.repeat(41)
    field.form.requestSubmit()
  })
  await tab.waitFor('[aria-invalid=true]')
  assert.deepEqual(await marked(`${scheme}-home`), ['name'])
}

await tab.close()
await server.stop()
