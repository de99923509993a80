#!/usr/bin/env node
// Opens data that an earlier build really saved, and expects the replies that it gave. Both are in
// earlier_build/. If a reply is meant to change, edit it there, and leave the data as it is.
//
// Ann shares a situation, which Cy has tried in the open trial. Bo's path was set aside as a
// duplicate, brought back, and set aside again. The draft has a rewording, and a second admin has
// invited d@example.com.
import assert from "node:assert/strict"
import { cpSync, readFileSync } from "node:fs"

const earlier = name => new URL(`earlier_build/${name}`, import.meta.url)
cpSync(earlier("data"), "data", { recursive: true })
const replies = JSON.parse(readFileSync(earlier("replies.json")))

// Importing this starts the server, so the data has to be there first.
const { server, signedIn } = await import("./support/server.mjs")
const people = {}
for (const name of ["admin", "ada", "ann", "bo", "cy"]) people[name] = await signedIn(name)
for (const { reader, call, args, reply } of replies) {
  assert.deepEqual(await people[reader](call, args), reply)
}

// Bo's path had revision 1 as a duplicate, and has 3 now.
const { admin, ada, bo } = people
const [{ id }] = (await bo("paths/mine", { query: {} })).rows
await assert.rejects(ada("outcomes/bring_back", { id, seen: 1 }), /has changed since you saw it/)
await ada("outcomes/bring_back", { id, seen: 3 })
assert.equal(await ada("outcomes/waiting_count"), 1)

const second = (await admin("people/list")).find(it => it.email == "second@example.com")
assert.deepEqual(await admin("people/set_disabled", { id: second.id, is_disabled: true }), ["d@example.com"])
server.kill()
