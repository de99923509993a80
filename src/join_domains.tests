fn is_admitted(address: Str, domains: [Str]) -> Bool {
  with Given = settings.give(JoinDomains { listed: domains.filter_map(it => read_domain(it)) }) {
    admits(address)
  }
}

type Label = mail | example | notexample | com

test "an address is admitted just when its whole domain is listed" (
  labels: List<Label>,
  is_upper: Bool,
) {
  for ending in ["", "example.com", ".example.com"] {
    domain = labels.map(it => it.name).join(".") + ending
    address = "g@" + if is_upper { domain.upper_ascii() } else { domain }
    expect is_admitted(address, ["Example.com", "mail.example"])
      == (domain is "example.com" | "mail.example")
    expect not is_admitted(address, [])
  }
}

test "an address that only looks like the office's isn't admitted" {
  address = each(
    "",
    "example.com",
    "g@",
    "example.com@elsewhere.example",
    "g@example.com@elsewhere.example",
    "g@elsewhere.example@example.com",
    "g@example.com,g@elsewhere.example",
    "g@ex\u{430}mple.com",
    "g@\u{ff45}xample.com",
    "g@exam\u{200b}ple.com",
  )
  expect not is_admitted(address, ["example.com"])
}

test "an address needn't be ASCII" {
  address = each("josé@example.com", "j@müller.de", "j@xn--mller-kva.de")
  expect is_admitted(address, ["example.com", "MÜLLER.de"])
}
