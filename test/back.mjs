#!/usr/bin/env node
// Coming back to a copy of the page that the browser already has.
import { deepEqual } from "node:assert/strict"
import { setTimeout as sleep } from "node:timers/promises"
import { elsewhere, finish, home, test } from "./support/chromium.mjs"

const summary = tab => tab.texts("h1, .clock, .play, .rushed .table-chip")

async function workFriday(tab) {
  await tab.click("Work Friday rush")
  await tab.goOnTo("7:03")
}

async function leaveAndOpenByAddress(tab) {
  await tab.visit(elsewhere)
  await tab.visit(home)
}

async function backTwice(tab) {
  await tab.back()
  await tab.back()
}

for (const clock of ["running", "paused"]) {
  await test(`Back keeps what she has played since she left with the clock ${clock}`, async tab => {
    await workFriday(tab)
    if (clock === "running") await tab.click("Resume")
    await leaveAndOpenByAddress(tab)
    await tab.goOnTo("7:10")
    await tab.click("Rush table 3")
    await tab.goOnTo("7:30")
    await tab.click("Rush table 9")
    await backTwice(tab)
    await sleep(5000)
    deepEqual(await summary(tab), ["Friday rush", "7:30", "Resume", "T9"])
    if (clock === "paused") await tab.click("+1 min")
    await tab.reload()
    const time = clock === "paused" ? "7:31" : "7:30"
    deepEqual(await summary(tab), ["Friday rush", time, "Resume", "T9"])
  })
}

await test("a service that was left running at 4× is paused after Back", async (tab, browser) => {
  await workFriday(tab)
  await tab.click("4×", "Resume")
  await tab.visit(elsewhere)

  // This is 7:03, unless the machine took over a second to leave.
  const [leftAt] = await (await browser.openTab()).texts(".clock")
  await tab.back()
  await sleep(5000)
  deepEqual(await summary(tab), ["Friday rush", leftAt, "Resume"])
})

await test("Back doesn't bring back a service that she has walked out of", async tab => {
  await workFriday(tab)
  await leaveAndOpenByAddress(tab)
  await tab.click("More", "Leave", "Walk out")
  await backTwice(tab)
  deepEqual(await tab.texts(".welcome h1"), ["Kitchen Pass\non Friday"])
})

await test("Back to the first screen opens a service that she has begun since", async tab => {
  await leaveAndOpenByAddress(tab)
  await workFriday(tab)
  await backTwice(tab)
  deepEqual(await summary(tab), ["Friday rush", "7:03", "Resume"])
})

await test("a page that was loaded ahead of time opens what's kept now", async (tab, browser) => {
  await workFriday(tab)
  const later = await browser.openTabAheadOf(() => tab.goOnTo("7:09"))
  await sleep(2000)
  await later.arriveAt(home)
  deepEqual(await summary(later), ["Friday rush", "7:09", "Resume"])
})

await finish()
