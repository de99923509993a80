// Who may join with no invitation. JOIN_DOMAINS lists the office's mail domains, separated by
// commas.
import settings { Given }
import ./addresses { read_domain }

pub type JoinDomains { listed: List<Text> }

// Fails if an entry isn't a domain, with a message that names it.
pub fn from_settings() -> JoinDomains {
  entries = settings.list("JOIN_DOMAINS") else []
  JoinDomains {
    listed: entries.map(entry => {
      read_domain(entry) else fail settings.invalid("JOIN_DOMAINS", "{entry} isn't a mail domain")
    }),
  }
}

pub fn are_any_listed() -> Bool { not Given<JoinDomains>.get().listed.is_empty() }

pub fn admits(address: Str) -> Bool {
  (_, some(after_at)) = address.cut('@') else return false
  read_domain(after_at) is some(domain) and Given<JoinDomains>.get().listed.has(domain)
}
