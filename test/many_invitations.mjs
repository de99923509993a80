#!/usr/bin/env node
// Disables an admin who has 10,000 invitations open, to the longest addresses, since one change has
// to withdraw them all.
import assert from "node:assert/strict"
import { client, repeat, server, signIn } from "./support/server.mjs"

const invitations = 10_000
const domain = ["b".repeat(60), "c".repeat(60), "d".repeat(59), "example"].join(".")
const addresses = Array.from({ length: invitations }, (_, n) => `${`${n}`.padEnd(64, "a")}@${domain}`)

const [first, second] = [client(), client()]
await signIn(first, second, "admin")
const { id } = (await first("people/list")).find(person => person.may_change)
await repeat(invitations, n => second("people/invite", { name: "N".repeat(100), email: addresses[n], role: "admin" }))

assert.deepEqual(await first("people/set_disabled", { id, is_disabled: true }), addresses.toSorted())
assert.equal((await first("people/list")).length, 2)
server.kill()
