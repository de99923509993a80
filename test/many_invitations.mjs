#!/usr/bin/env node
// Has an admin send the 10,000 invitations that they may have open, to the longest addresses. Then
// disables them, since one change has to withdraw them all.
import assert from "node:assert/strict"
import { client, mailedCode, mailedCodes, password, repeat, server, signIn } from "./support/server.mjs"

const limit = 10_000
const domain = ["b".repeat(60), "c".repeat(60), "d".repeat(59), "example"].join(".")
const addresses = Array.from({ length: limit + 2 }, (_, n) => `${`${n}`.padEnd(64, "a")}@${domain}`)

const [first, second] = [client(), client()]
await signIn(first, second, "admin")
const { id } = (await first("people/list")).find(person => person.may_change)
const invite = (admin, email) => admin("people/invite", { name: "N".repeat(100), email, role: "admin" })
const isRefused = email => assert.rejects(invite(second, email), /400.*up to 10,000 invitations open/)
await repeat(limit, n => invite(second, addresses[n]))

// At the limit they can resend their own, but can't add one or take over another admin's.
await isRefused("new@example.com")
await invite(first, "theirs@example.com")
await isRefused("theirs@example.com")
await mailedCode(addresses[0])
await invite(second, addresses[0].toUpperCase())
const resent = await mailedCode(addresses[0], 2)
await client()("reset/set_password", { code: await mailedCode("theirs@example.com"), password })

// One that's accepted makes room for one more, and so does one that's withdrawn.
await client()("reset/set_password", { code: resent, password })
await invite(second, addresses[limit])
await isRefused("new@example.com")
await second("people/withdraw", { id: (await second("people/list")).find(it => it.email == addresses[1]).id })
const racers = ["one@example.com", "two@example.com", addresses[limit + 1]]
const raced = await Promise.allSettled(racers.map(email => invite(second, email)))
const sent = racers.filter((_, i) => raced[i].status == "fulfilled")
assert.equal(sent.length, 1)
await mailedCode(sent[0])
assert.deepEqual([mailedCodes("new@example.com").length, mailedCodes("theirs@example.com").length], [0, 1])

const open = [...addresses.slice(2, limit + 1), ...sent]
assert.deepEqual(await first("people/set_disabled", { id, is_disabled: true }), open.toSorted())
assert.equal((await first("people/list")).length, 4)
server.kill()
