test "a whole name comes first, and then the others that mention it" {
  services: List<Service> = [
    Service { name: "Payroll", description: "Tax forms" },
    Service { name: "Taxis" },
    Service { name: "Legal" },
    Service { name: "Tax" },
  ]
  expect matching(services, each("Tax", "tax")).map(it => it.name) == ["Tax", "Payroll", "Taxis"]
  expect matching(services, "") == services
}
