// Starts the built server for a script, and calls it as the page would.
import assert from "node:assert/strict"
import { spawn } from "node:child_process"
import { randomUUID } from "node:crypto"
import { setTimeout as sleep } from "node:timers/promises"

const { PROGRAM, URL: url } = process.env
export const password = "a-long-test-password"

let log = ""
export const server = spawn(PROGRAM, {
  env: { ...process.env, SMTP: "log", ADMIN_EMAIL: "admin@example.com", ADMIN_PASSWORD: password },
  timeout: 300_000,
})
for (const stream of [server.stdout, server.stderr]) stream.on("data", text => { log += text })
process.on("exit", () => server.kill())

async function eventually(attempt) {
  for (let tries = 0; tries < 300; tries++) {
    const result = await attempt()
    if (result) return result
    await sleep(100)
  }
  assert.fail(`Gave up waiting. The server logged:\n${log}`)
}

export function client() {
  let cookie = ""
  return async (name, args = {}) => {
    const reply = await fetch(`${url}/_calls/${name}`, {
      method: "POST",
      headers: { cookie, origin: url, "content-type": "application/json", "idempotency-key": randomUUID() },
      body: JSON.stringify(args),
    })
    const body = await reply.text()
    assert(reply.ok, `${name}: ${reply.status} ${body}`)
    cookie = reply.headers.getSetCookie().map(line => line.split(";")[0]).join("; ") || cookie
    return body && JSON.parse(body)
  }
}

// Returns the codes in the links that have been mailed to an address.
export function mailedCodes(address) {
  return log.split(address).slice(1).flatMap(mail => mail.match(/reset#([\w-]+)/)?.[1] ?? [])
}

// Waits for the nth link to an address, and returns its code.
export const mailedCode = (address, nth = 1) => eventually(() => mailedCodes(address)[nth - 1])

const serverIsUp = () => eventually(() => fetch(`${url}/healthz`).then(reply => reply.ok, () => false))

// Returns a client for someone who already has an account at example.com.
export async function signedIn(name) {
  await serverIsUp()
  const user = client()
  await user("account/sign_in", { email: `${name}@example.com`, password })
  return user
}

// Signs in the first admin, and a colleague whom they invite to this role.
export async function signIn(admin, colleague, role) {
  await serverIsUp()
  await admin("account/sign_in", { email: "admin@example.com", password })
  await admin("people/invite", { name: "Ada", email: "ada@example.com", role })
  await colleague("reset/set_password", { code: await mailedCode("ada@example.com"), password })
  await colleague("account/sign_in", { email: "ada@example.com", password })
}

// Runs ten steps at a time.
export async function repeat(times, step) {
  for (let n = 0; n < times; n += 10) await Promise.all(Array.from({ length: 10 }, (_, i) => step(n + i)))
}
