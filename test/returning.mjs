#!/usr/bin/env node
// Whichever screen she left, and whatever has been kept since, coming back shows what a new tab
// would and changes nothing that's kept. That holds while a slow server keeps her waiting, too.
import { deepEqual } from "node:assert/strict"
import { setTimeout as sleep } from "node:timers/promises"
import { elsewhere, finish, test, until, whileLoading } from "./support/chromium.mjs"

const work = ["Work Early doors", "+1 min"]
const skip = ["More", "Skip to closing", "Let it run"]

// These are the buttons that lead to each screen.
const screens = {
  "the first screen": [],
  "a running service": [...work, "4×", "Resume"],
  "the help": [...work, "More", "How to play"],
  "a question": [...work, "More", "Skip to closing"],
  "a report": [...work, ...skip],
  "a retake with a toast": [...work, ...skip, "Try from there", ...Array(11).fill("+1 min")],
}

async function forgetService(tab) {
  if ((await tab.texts(".report")).length > 0) await tab.click("Other evenings")
  if ((await tab.texts(".kitchen")).length > 0) await tab.click("More", "Leave", "Walk out")
}

// What she presses in another tab while she's away, once it has forgotten that service.
const absences = {
  "the same service": null,
  "no service": [],
  "another service": ["Work Friday rush", "+1 min", "Rush table 2"],
  "another report": ["Work Early doors", "Burger sold out", ...skip],
}

const ways = { Back: ["visit", "back"], Forward: ["back", "forward"] }

const kept = tab => tab.run(() => localStorage.getItem("service"))

async function shown(tab) {
  await until("the report", async () => !(await tab.texts("body"))[0].includes("Still looking"))
  return tab.texts("body, [aria-pressed=true]")
}

// A clock that was left running at 4× takes a second to reach its next minute.
async function pressImpatiently(tab, wasRunning) {
  if (wasRunning) await sleep(1500)
  for (const key of ["n", "Enter"]) await tab.press(key)
}

for (const [i, [screen, buttons]] of Object.entries(screens).entries()) {
  for (const [j, [absence, meanwhile]] of Object.entries(absences).entries()) {
    const [way, [leave, comeBack]] = Object.entries(ways)[(i + j) % 2]
    await test(`${way} to ${screen}, with ${absence} kept`, async (tab, browser) => {
      await tab.click(...buttons)
      await tab[leave](elsewhere)
      const other = await browser.openTab()
      if (meanwhile) {
        await forgetService(other)
        await other.click(...meanwhile)
      }

      await other.reload()
      const expected = { shown: await shown(other), kept: await kept(other) }
      whileLoading(() => pressImpatiently(tab, buttons.includes("Resume")))
      await tab[comeBack]()
      whileLoading(null)
      deepEqual({ shown: await shown(tab), kept: await kept(tab) }, expected)
    })
  }
}

await finish()
