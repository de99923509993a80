#!/usr/bin/env node
// Runs the built server with the largest guide that's allowed, 50 editions and 5,000 outcomes, since
// the ranking is worked out afresh from all of those each time that it's read.
import assert from "node:assert/strict"
import { buildGuide, longest, questions, timeOf } from "./support/largest.mjs"
import { client, repeat, server, signIn } from "./support/server.mjs"

const [editions, outcomes, missing] = [50, 5000, 2000]
const [admin, adviser] = [client(), client()]

async function publishEditions(end) {
  for (let n = 0; n < editions; n++) {
    const change = { was: end.service, now: { ...end.service, contact: `Room ${n}` } }
    end.service = await admin("drafting/change_service", { place_id: end.id, change })
    await admin("drafting/publish", { seen: (await admin("drafting/workbench")).revision })
  }
}

const pathIds = []

// Every second result is wrong.
async function recordOutcome(ends, n) {
  const [taken, needed] = [n, n + n % 2].map(i => ends[i % ends.length].route)
  const id = await admin("paths/save", { edition: 1 + n % editions, route: taken, note: longest("", 1000) })
  await adviser("outcomes/record", { id, seen: 0, need: { offered: needed }, situation: "", reply: "" })
  pathIds.push(id)
}

async function correctToMissing(n) {
  const need = { missing: longest(`Lacking ${n}`, 60) }
  await adviser("outcomes/record", { id: pathIds[n], seen: 1, need, situation: "", reply: "" })
}

await signIn(admin, adviser, "adviser")
const ends = await buildGuide(admin)
await publishEditions(ends[0])
await repeat(outcomes, n => recordOutcome(ends, n))

const overview = await admin("ranking/overview")
assert.deepEqual([overview.questions.length, overview.right, overview.wrong], [questions, outcomes / 2, outcomes / 2])
assert.equal((await adviser("outcomes/list", { pile: "recorded", query: { search: "admin" } })).total, outcomes)

// These reads go through the outcomes. None may take ten times as long when those are of another kind.
const reads = [
  [admin, "ranking/overview"],
  [admin, "ranking/question", { id: overview.questions[0].id }],
  [admin, "paths/mine", { query: { sort: "needed" } }],
  [adviser, "outcomes/list", { pile: "recorded", query: { search: "admin" } }],
  [adviser, "outcomes/list", { pile: "waiting", query: {} }],
]
const before = []
for (const read of reads) before.push(await timeOf(...read))
await repeat(missing, correctToMissing)
for (const [i, read] of reads.entries()) {
  const after = await timeOf(...read)
  const report = `${read[1]} went from ${before[i]} ms to ${after} ms`
  console.log(report)
  assert(after < 10 * before[i] + 200, report)
}
assert.equal((await admin("ranking/overview")).missing_services.length, missing)
server.kill()
