#!/usr/bin/env node
// Runs trials of the largest guide that's allowed on the built server, with 200 of the longest
// situations shared. One change has to take a situation out of all of those trials.
import assert from "node:assert/strict"
import { buildGuide, longest, questions, timeOf } from "./support/largest.mjs"
import { client, mailedCode, password, repeat, server, signIn } from "./support/server.mjs"

const [situations, trials, people] = [200, 5, 10]
const [admin, adviser] = [client(), client()]
await signIn(admin, adviser, "adviser")
const ends = await buildGuide(admin)
const seen = (await admin("drafting/workbench")).revision
await admin("drafting/publish", { seen })

async function answer(path_id, is_shared) {
  const { situation } = await admin("paths/one", { id: path_id })
  await admin("situations/answer", { path_id, seen: situation, is_shared })
}

// They all need the last service in the guide.
const pathIds = []
await repeat(situations, async n => {
  const id = pathIds[n] = await admin("paths/save", { edition: 1, route: ends[n].route, note: "" })
  const situation = longest(`${n}`.padStart(4, "0"), 300)
  await adviser("outcomes/record", { id, seen: 0, need: { offered: ends.at(-1).route }, situation, reply: "" })
  await answer(id, true)
})

const employees = []
for (let n = 0; n < people; n++) {
  const [employee, email] = [client(), `person-${n}@example.com`]
  await admin("people/invite", { name: "Sam", email, role: "employee" })
  await employee("reset/set_password", { code: await mailedCode(email), password })
  await employee("account/sign_in", { email, password })
  employees.push(employee)
}

// Every second person is right.
const situation_ids = (await admin("trials/choices")).slice(0, 10).map(it => it.id)
for (let trial = 1; trial <= trials; trial++) {
  if (trial > 1) await admin("trials/close", { number: trial - 1 })
  await admin("trials/start", { seen, situation_ids })
  if (trial == trials) console.log("practice/state_of", await timeOf(employees[0], "practice/state_of", { trial }), "ms")
  for (const situation_id of situation_ids) {
    await repeat(people, n => employees[n]("practice/confirm", { trial, situation_id, route: ends.at(n % 2 - 1).route }))
  }
}

const overview = await admin("ranking/overview")
assert.equal(overview.questions.flatMap(it => it.current.situations).length, situations)
const report = await adviser("trials/report", { number: 1 })
assert.deepEqual(report.situations.map(it => [it.right, it.tries]), Array(10).fill([people / 2, people]))
assert.equal(report.questions.length, questions)

for (const read of [
  [admin, "ranking/overview"], [admin, "ranking/question", { id: overview.questions[0].id }],
  [admin, "trials/choices"], [admin, "trials/list"], [admin, "trials/report", { number: 1 }],
  [employees[0], "practice/invitation"], [admin, "situations/awaited_count"],
]) console.log(read[1], await timeOf(...read), "ms")

await answer(pathIds[0], false)
assert.deepEqual((await admin("trials/list")).map(it => [it.situations, it.tries]), Array(trials).fill([9, 9 * people]))
server.kill()
