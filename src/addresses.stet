// An address may have several spellings, since a browser may send müller.de as xn--mller-kva.de.
// Stet's accounts take those for different names.
import email { Email }
import smtp
import server/members { Members }

// Returns a domain in lower-case ASCII. The libraries only read one as part of an address.
pub fn read_domain(text: Str) -> Text? {
  address = try smtp.Address.parse_international("someone@{text}")
  Email.read(address.with_ascii_domain().as_str())?.domain
}

// Returns the part before the @ and the domain in ASCII, or none if that has no other spelling.
fn international_parts(address: Str) -> (Text, Text)? {
  (local_part, some(after_at)) = address.cut('@') else return none
  domain = try read_domain(after_at)
  if domain.contains("xn--") { (Text(local_part), domain) } else { none }
}

// The spellings under which an international address has accounts. No library turns ASCII back into
// müller.de, so this tries each way that any account spells the domain.
fn saved_spellings(accounts: Members, address: Str) -> List<Text> {
  (local_part, domain) = international_parts(address) else return []
  in_use = Set.of(accounts.list().items.map(member => Text(member.name.cut('@').1 else "")))
  var found = List<Text>()
  for spelling in in_use {
    if read_domain(spelling) != domain { continue }
    member = accounts.by_name("{local_part}@{spelling}") else continue
    if not found.has(member.name) { found.push(member.name) }
  }

  found
}

// Pass a typed address through this before giving it to Stet's accounts.
//
// Returns the spelling that reaches an address's account, or none if it has no account. If an
// earlier build gave it two, each spelling reaches its own.
pub fn saved_as(accounts: Members, typed: Str) -> Text? {
  saved = saved_spellings(accounts, typed)
  if accounts.by_name(typed) is none { saved.first() } else { Text(typed) }
}

pub fn in_ascii(address: Str) -> Text {
  (local_part, domain) = international_parts(address) else return address
  "{local_part}@{domain}"
}

pub fn has_two_accounts(accounts: Members, address: Str) -> Bool {
  saved_spellings(accounts, address).size > 1
}
