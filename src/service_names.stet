// Finds a guide's services by name, however that's spelled.
import ../share/names { name_key }
import ../share/outline
import ../share/tree { Node, Route }

pub fn offers(root: Node, service_name: Str) -> Bool {
  claim result == any route: Route {
    root.at(route) is some(:service(service)) and name_key(service.name) == name_key(service_name)
  }

  service_keys(root).has(name_key(service_name))
}

pub fn route_to(root: Node, service_name: Str) -> Route? {
  claim (result is none) == not offers(root, service_name)
  claim if result is some(route) {
    root.at(route) is some(:service(service)) and name_key(service.name) == name_key(service_name)
  }

  key = name_key(service_name)
  outline.destinations(root).first_where(it => name_key(it.service.name) == key)?.route
}

pub fn service_keys(root: Node) -> Set<Text> {
  Set.of(outline.destinations(root).map(it => name_key(it.service.name)))
}
