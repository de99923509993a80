#!/usr/bin/env node
// A path that's set aside uses none of its owner's places, so nothing limits how many there are.
// This gives one person 2,000 with the longest note, and then fills their 200 places.
import assert from "node:assert/strict"
import { longest, timeOf } from "./support/largest.mjs"
import { client, repeat, server, signIn } from "./support/server.mjs"

const [aside, places] = [2000, 200]
const [admin, adviser] = [client(), client()]
await signIn(admin, adviser, "adviser")
await admin("drafting/start_from_example")
await admin("drafting/publish", { seen: (await admin("drafting/workbench")).revision })

const save = () => admin("paths/save", { edition: 1, route: [3], note: longest("hotel", 1000) })
const ids = []
await repeat(aside, async n => {
  ids[n] = await save()
  await adviser("outcomes/set_aside", { id: ids[n], seen: 0, reason: "duplicate" })
})
await repeat(places, save)
await assert.rejects(save(), /400.*200 paths waiting/)
await adviser("outcomes/bring_back", { id: ids[0], seen: 1 })

const search = { pile: "set_aside", query: { search: "hotel", sort: "aside" } }
assert.equal(await adviser("outcomes/waiting_count"), places + 1)
assert.equal((await adviser("outcomes/list", search)).total, aside - 1)
assert.equal((await admin("paths/mine", { query: {} })).total, aside + places)
for (const read of [[adviser, "outcomes/waiting_count"], [adviser, "outcomes/list", search]]) {
  console.log(`${read[1]} took ${await timeOf(...read)} ms`)
}
server.kill()
