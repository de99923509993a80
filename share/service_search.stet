// Finds the services that an adviser might mean.
import text_search
import ./tree { Service }

pub fn matching(services: [Service], typed: Str) -> List<Service> {
  // Enter picks the first, so a service that's named in full has to be first.
  claim if any it in services { is_named(it, typed) } {
    result.first() is some(first) and is_named(first, typed)
  }

  mentioning = services.filter(it => text_search.contains("{it.name} {it.description}", typed))
  services.filter(it => is_named(it, typed)) + mentioning.filter(it => not is_named(it, typed))
}

fn is_named(service: Service, typed: Str) -> Bool {
  text_search.equals_no_case(service.name.trim(), typed.trim())
}
