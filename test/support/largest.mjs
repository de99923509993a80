// Builds the largest guide that's allowed, and times the calls that read it.
export const questions = 200
const answersEach = 8

export const longest = (words, length) => words.padEnd(length, ".")

// Returns the ends of the draft's branches.
export async function buildGuide(admin) {
  const answers = Array.from({ length: answersEach }, (_, id) => ({ id, label: longest(`${id}`, 100) }))
  const openEnds = [{ id: "start", route: [] }]
  for (let n = 0; n < questions; n++) {
    const { id, route } = openEnds.shift()
    const typed = { text: longest(`${n}`, 160), hint: longest("", 300), answers }
    await admin("drafting/add_question", { place_id: id, typed })
    const { root } = await admin("drafting/workbench")
    const { question } = route.reduce((node, i) => node.question.answers[i].next, root)
    openEnds.push(...answers.map(it => ({ id: `${question.id}.${it.id}`, route: [...route, it.id] })))
  }
  for (const end of openEnds) {
    end.service = { name: longest(end.id, 60), description: longest("", 300), contact: longest("", 300) }
    await admin("drafting/add_service", { place_id: end.id, service: end.service })
  }
  return openEnds
}

// Gives the best of five, in milliseconds, since the machine may be busy.
export async function timeOf(user, name, args) {
  let best = Infinity
  for (let tries = 0; tries < 5; tries++) {
    const start = Date.now()
    await user(name, args)
    best = Math.min(best, Date.now() - start)
  }
  return best
}
