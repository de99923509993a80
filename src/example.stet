// A small guide for a typical office, which an editor can start from.
import server/backend { Tx }
import ../share/tree { Answer, Node, Question, Service }

pub fn guide(edit tx: Tx) -> Node {
  question(tx.new_id(), "What do you need help with?", [
    ("Equipment or access", equipment(edit tx)),
    ("Money", money(edit tx)),
    ("My job or my team", job(edit tx)),
    (
      "The building",
      service(
        "Facilities",
        "Desks, heating, lights, cleaning and repairs.",
        "Room B12, extension 4700",
      ),
    ),
  ])
}

fn equipment(edit tx: Tx) -> Node {
  broken = question(tx.new_id(), "What has stopped working?", [
    (
      "Something of mine",
      service("IT Help Desk", "Laptops, phones and the apps on them.", "Room 210, extension 4100"),
    ),
    (
      "Something shared",
      service(
        "Workplace Technology",
        "Printers, screens and meeting rooms.",
        "Room 214, extension 4150",
      ),
    ),
  ])
  locked_out = question(tx.new_id(), "What are you locked out of?", [
    (
      "An account",
      service(
        "Identity and Access",
        "Passwords, sign-in codes and shared folders.",
        "Extension 4180",
      ),
    ),
    (
      "A door",
      service(
        "Building Security",
        "Badges, keys, parking and visitors.",
        "Front desk, extension 4000",
      ),
    ),
  ])

  question(tx.new_id(), "Is something broken?", [
    ("Yes", broken),
    ("No, I can't get in", locked_out),
    (
      "No, I need something new",
      service("Purchasing", "Equipment, software and supplies.", "Room 305, extension 4300"),
    ),
  ])
}

fn money(edit tx: Tx) -> Node {
  spending = question(tx.new_id(), "Has the money been spent?", [
    (
      "Yes",
      service(
        "Expenses",
        "Paying you back for what you bought for work.",
        "Room 310, extension 4320",
      ),
    ),
    (
      "Not yet",
      service(
        "Budget Office",
        "Approval for trips, events and courses.",
        "Room 312, extension 4340",
      ),
    ),
  ])

  question(tx.new_id(), "Is it about getting paid?", [
    (
      "Yes",
      service(
        "Payroll",
        "Salary, payslips, tax forms and bank details.",
        "Room 301, extension 4310",
      ),
    ),
    ("No", spending),
  ])
}

fn job(edit tx: Tx) -> Node {
  question(tx.new_id(), "Is it personal?", [
    (
      "Yes",
      service(
        "Employee Relations",
        "Conflicts, complaints and well-being.",
        "Room 402, extension 4520",
      ),
    ),
    (
      "No",
      service(
        "HR Services",
        "Leave, contracts, benefits and references.",
        "Room 400, extension 4500",
      ),
    ),
  ])
}

fn question(id: Str, text: Str, branches: [(Text, Node)]) -> Node {
  answers =
    List.filled_by(branches.size, i => Answer { id: i, label: branches[i].0, next: branches[i].1 })
  :question(Question { id, text, answers })
}

fn service(name: Str, description: Str, contact: Str) -> Node {
  :service(Service { name, description, contact })
}
